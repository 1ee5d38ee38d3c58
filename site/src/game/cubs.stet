// The cubs' part in a step, and in a rescue, their turns and its end.
part of game

// A rescue is for the whole family, and its first cub turns up on the day that the yeti sets out.
claim rescue.cubs_to_rescue == family.cub_count
claim rescue.first_cubs_day == weather.first_lived_day

// The cubs come left, right and middle. Those on the score are home, and no other is on the
// mountain before its turn and its day.
spec fn keeps_turns(family: Family, rescue: Rescue, day: Int) -> Bool {
  family.cubs is [left, middle, right] and every turn, cub in [left, right, middle] {
    (cub.plight == :home) == (turn < rescue.homecomings.size)
      and (cub.plight == :absent or (turn <= rescue.homecomings.size and day >= 40 + 4 * turn))
  }
}

// A rescue that's still on has time left, and has a cub out from that cub's sunrise.
spec fn Game.is_on_schedule(self) -> Bool {
  if @rescue is some(rescue) and rescue.outcome is none {
    turn = rescue.homecomings.size
    @season.day < 44 + 4 * turn
      and (@season.day < 40 + 4 * turn or @family.cubs[[0, 2, 1][turn]].plight != :absent)
  }
}

pub fn Game.has_ended(self) -> Bool { @rescue?.outcome is not none }

// The day on which the next cub turns up, while a rescue has none out.
pub fn Game.next_cubs_day(self) -> Int? {
  day = (try @rescue).arrival_day()
  if @season.day < day and not @has_ended() { day } else { none }
}

fn Game.call_cub(edit self) {
  claim @is_on_schedule()

  if edit @rescue is some(rescue) {
    rescue.pass_time(@season.now())
    if rescue.is_cub_out(@season.day) { @family.turn_up(rescue.homecomings.size) }
  }
}

fn Game.move_family(edit self, seconds: F32) {
  claim if (old self).is_on_schedule() { @is_on_schedule() }

  // Climbing on or off is no footstep, and cracks nothing.
  claim identical(self, Game { ..old self, family: @family, rescue: @rescue })
  claim @family.keeps_up_with(@yeti)

  // A cub goes on the score at the very time that it gets home.
  claim if old @rescue is some(was) and @rescue is some(now) {
    now.homecomings == was.homecomings or now.homecomings == was.homecomings + [@season.now()]
  }

  @family.step(@yeti, @mountain.land, seconds)
  if edit @rescue is some(rescue) and @family.count(:home) > rescue.homecomings.size {
    rescue.bring_home(@season.now())
  }
}

// Goes on from a rescue that has ended, on the snow as it lies.
pub fn Game.play_freely(edit self) {
  claim if old @has_ended() {
    @rescue is none
      and every cub in @family.cubs { cub.plight is :home | :stranded }
      and if @survey.reading is some(last) { last.load == 220 }
  } else {
    identical(self, old self)
  }

  if not @has_ended() { return }
  @rescue = none
  @family.strand()
  @season.wake()
  @read_pit(0)
}
