// Fetching the strays once a pass has ended, and lining them up for the next.
part of yard

// The first pass is number 1.
pub fn Yard.pass(self) -> Int { @pass_starts.size }

pub fn Yard.pass_start(self) -> Int { @pass_starts[@pass_starts.size - 1] }

// Where a wagon is in the list, whichever of its trips this is.
pub fn Yard.place_in_list(self, wagon: Int) -> Int {
  listed = @wagons.size - @repeated.size
  if wagon < listed { wagon } else { @repeated[wagon - listed] }
}

// Once a pass has ended, sends the engine to each siding that holds a stray, and then begins the
// next pass.
fn Yard.follow_pass(edit self) {
  if not @pushes_again or not @is_finished() { return }

  if @to_visit.is_empty() { @to_visit = @sidings_with_strays().reversed() }
  if @to_visit.pop() is some(siding) { return @send_engine(:fetch_strays, siding) }

  strays = @strays_of_pass()
  if not strays.is_empty() { @begin_pass(strays) }
}

fn Yard.strays_of_pass(self) -> List<Int> {
  List
    .filled_by(@runs.size - @pass_start(), place => @pass_start() + place)
    .filter(wagon => @is_stray(wagon))
}

fn Yard.sidings_with_strays(self) -> List<Int> {
  standing = @strays_of_pass().filter(wagon => @ledger.entries[wagon].stage == :standing)
  Set.of(standing.map(wagon => @ledger.entries[wagon].siding)).keys().sorted()
}

// Stands a wagon behind those that have been put back in its siding. There's room, since each of
// them had that when it was pushed.
fn Yard.close_up(edit self, wagon: Int, siding: Int) {
  track = @plan.sidings[siding].track
  @runs[wagon].front = @queues[track].last().map(last => @tail(last)) else @plan.tracks[track].end
  @runs[wagon].tail_track = track
  @enter(wagon, track)
}

fn Yard.begin_pass(edit self, strays: [Int]) {
  if strays[0] == @pass_start() { panic("the first wagon of a pass never strays") }

  @pass_starts.push(@wagons.size)
  for stray in strays {
    wagon = @wagons[stray]
    @repeated.push(@place_in_list(stray))
    @wagons.push(wagon)
    @ledger.add_waiting(wagon.length(), wagon.destination)
  }

  @brakes.fill(Brake())
  @next_push_at = @now
}
