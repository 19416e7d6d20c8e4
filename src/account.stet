// Where each wagon of a shift or a whole run came to stand, and what that has left in the sidings.
// The report's counts and its list of strays come from here.
//
// Only the totals are kept. The entries that they're proved against cost nothing to run.
import ./outcome { Stray, StrayCause }
import ./wagons { Wagon, Wagons }

// Some wagons that stand in a line.
pub data Tally { length: Int = 0, count: Int = 0, last_wagon: Int? = none }

inline fn Tally.add(edit self, wagon: Wagon, number: Int) {
  @length += wagon.length()
  @count += 1
  @last_wagon = number
}

// Whether it's emptied is as good as random, so there's no branch on that.
inline fn Tally.empty_if(edit self, is_emptied: Bool) {
  @length *= Int(not is_emptied)
  @count *= Int(not is_emptied)
  if is_emptied { @last_wagon = none }
}

// What stands in a siding, with the strays and without them.
pub data Stock { all: Tally = Tally {}, own: Tally = Tally {} }

pub inline fn Stock.add(edit self, wagon: Wagon, number: Int, is_own: Bool) {
  @all.add(wagon, number)
  if is_own { @own.add(wagon, number) }
}

pub inline fn Stock.empty_if(edit self, is_emptied: Bool) {
  @all.empty_if(is_emptied)
  @own.empty_if(is_emptied)
}

// What's left once the strays have been fetched, and the rest have closed up.
pub fn Stock.without_strays(self) -> Stock { Stock { all: @own, own: @own } }

// The yard as the next wagon is about to be pushed, with all else still and every brake open.
// Nothing more has a bearing on what follows, so a run can be taken up from here.
pub data Rest { next_wagon: Size, stocks: List<Stock> }

pub fn Rest.at_start(siding_count: Size) -> Rest {
  Rest { next_wagon: 0, stocks: List.filled(siding_count, Stock {}) }
}

// A wagon, the number of its trip, and the siding that it came to stand in. A trip's number is its
// place in the train, which a stray joins again for each later pass.
pub spec data Entry { number: Int, wagon: Wagon, siding: Int }

pub type Account {
  pub readonly start: Rest,
  pub readonly end: Rest,
  pub readonly drawn_off: List<Int>,      // how many wagons, for each siding
  pub readonly own_drawn_off: List<Int>,  // the same, without the strays
  pub readonly strays: List<Stray>,       // each known by its trip, as the entries are
  pub readonly train: ProofOnly<List<Wagon>>,
  pub readonly entries: ProofOnly<List<Entry>>,
  // For each siding, how many entries there were when it was last drawn off.
  emptied_at: ProofOnly<List<Cutoff>>,
}
  claim @start.stocks.size == @end.stocks.size == @drawn_off.size == @emptied_at.size
  // Each of the train's wagons, from the start to the end, has one entry.
  claim @start.next_wagon + @entries.size == @end.next_wagon
  claim are_for(@entries, @train, @start.next_wagon, @drawn_off.size)
  // Each is counted once, in its own siding, as standing or as drawn off.
  claim every siding in 0..@drawn_off.size {
    @end.stocks[siding].all.count + @drawn_off[siding]
      == @start.stocks[siding].all.count + count_in(@entries, siding)
  }
  // So are a siding's own wagons, among themselves.
  claim @own_drawn_off.size == @drawn_off.size and every siding in 0..@drawn_off.size {
    @end.stocks[siding].own.count + @own_drawn_off[siding]
      == @start.stocks[siding].own.count + own_count_in(@entries, siding)
  }
  // A siding's stock is just what has come to it since it was last emptied.
  claim every siding, cutoff in @emptied_at {
    0 <= cutoff.entries <= @entries.size
      and (cutoff.entries == 0 or not cutoff.has_opening_stock)
      and @end.stocks[siding].all.length
        == length_in(@entries[cutoff.entries..], siding)
          + (if cutoff.has_opening_stock { @start.stocks[siding].all.length } else { 0 })
      and @end.stocks[siding].all.count
        == count_in(@entries[cutoff.entries..], siding)
          + (if cutoff.has_opening_stock { @start.stocks[siding].all.count } else { 0 })
  }
  claim every siding, cutoff in @emptied_at {
    @end.stocks[siding].own.length
        == own_length_in(@entries[cutoff.entries..], siding)
          + (if cutoff.has_opening_stock { @start.stocks[siding].own.length } else { 0 })
      and @end.stocks[siding].own.count
        == own_count_in(@entries[cutoff.entries..], siding)
          + (if cutoff.has_opening_stock { @start.stocks[siding].own.count } else { 0 })
  }
  claim lists_strays(@strays, @entries)

spec data Cutoff { entries: Int, has_opening_stock: Bool }

// Whether these entries are for the train's wagons from `first` on, in order.
pub spec fn are_for(entries: [Entry], train: [Wagon], first: Int, siding_count: Int) -> Bool {
  every index, entry in entries {
    entry.number == first + index
      and train.get(entry.number) == entry.wagon
      and 0 <= entry.siding < siding_count
  }
}

pub spec fn count_in(entries: [Entry], siding: Int) -> Int {
  entries.count(entry => entry.siding == siding)
}

spec fn length_in(entries: [Entry], siding: Int) -> Int {
  entries.sum(entry => if entry.siding == siding { entry.wagon.length() } else { 0 })
}

pub spec fn own_count_in(entries: [Entry], siding: Int) -> Int {
  entries.count(entry => entry.siding == siding and entry.wagon.destination == siding)
}

spec fn own_length_in(entries: [Entry], siding: Int) -> Int {
  entries.sum(entry => if entry.siding == siding and entry.wagon.destination == siding {
    entry.wagon.length()
  } else {
    0
  })
}

// Whether the strays are just the wagons that are in the wrong siding, once each and in order.
pub spec fn lists_strays(strays: [Stray], entries: [Entry]) -> Bool {
  strays.map(stray => (stray.wagon, Int(stray.siding)))
    == entries
      .filter(entry => entry.siding != entry.wagon.destination)
      .map(entry => (entry.number, entry.siding))
}

pub fn Account.new(train: Wagons, take start: Rest) -> Account {
  claim result.start == old start and result.end == old start and result.train == train.items()

  Account {
    end: start,
    drawn_off: List.filled(start.stocks.size, 0),
    own_drawn_off: List.filled(start.stocks.size, 0),
    strays: [],
    train: proof_only(train.items()),
    entries: proof_only([]),
    emptied_at: proof_only(start.stocks.map(_ => Cutoff { entries: 0, has_opening_stock: true })),
    start,
  }
}

// Enters the next wagon. It needs a `cause` if the siding isn't its own.
pub inline fn Account.enter(edit self, wagon: Wagon, siding: u32, cause: StrayCause?) {
  proved require @train.get(@end.next_wagon) == wagon
  claim @entries == old @entries + [Entry { number: old @end.next_wagon, wagon, siding }]
  claim @start == old @start and @train == old @train
  claim every other, stock in old @end.stocks {
    @end.stocks[other].all.length
      == stock.all.length + if other == siding { wagon.length() } else { 0 }
  }

  number = @end.next_wagon
  is_own = siding == wagon.destination
  @end.stocks[siding].add(wagon, number, is_own)
  if not is_own {
    @strays.push(Stray { wagon: number, siding, cause: cause else panic("a stray has a cause") })
  }

  @end.next_wagon += 1
  @entries = proof_only(@entries + [Entry { number, wagon, siding }])
}

pub fn Account.draw_off(edit self, siding: Int) {
  claim @end.stocks == (old @end.stocks).with_item_at(siding, Stock {})
  claim @entries == old @entries and @start == old @start and @train == old @train

  @drawn_off[siding] += @end.stocks[siding].all.count
  @own_drawn_off[siding] += @end.stocks[siding].own.count
  @end.stocks[siding] = Stock {}
  @emptied_at = proof_only(
    @emptied_at.with_item_at(siding, Cutoff { entries: @entries.size, has_opening_stock: false })
  )
}

// Goes on with a shift that began just where this account ends.
pub fn Account.extend(edit self, later: Account) {
  require later.start == @end
  proved require later.train == @train
  claim @entries == old @entries + later.entries
  claim @start == old @start and @end == later.end and @train == old @train

  for siding, count in later.drawn_off {
    invariant @drawn_off.size == @own_drawn_off.size == later.drawn_off.size
    invariant every other, before in old @drawn_off {
      @drawn_off[other] == before + if other < siding { later.drawn_off[other] } else { 0 }
    }

    invariant every other, before in old @own_drawn_off {
      @own_drawn_off[other] == before + if other < siding { later.own_drawn_off[other] } else { 0 }
    }

    @drawn_off[siding] += count
    @own_drawn_off[siding] += later.own_drawn_off[siding]
  }

  @strays.extend(later.strays)
  @end = later.end
  @emptied_at = proof_only(
    range_list(0, @emptied_at.size).map(siding => {
      cutoff = later.emptied_at[siding]
      if cutoff.has_opening_stock {
        @emptied_at[siding]
      } else {
        Cutoff { ..cutoff, entries: @entries.size + cutoff.entries }
      }
    })
  )
  @entries = proof_only(@entries + later.entries)
}
