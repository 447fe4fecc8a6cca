import sim
import ./helpers { PitchCount, Sizes, SmallBoxSize, any_box, in_pitches, marked, pair, unmarked }
import ./train { Pairs }

fn idler(teeth: Teeth, place: Size) -> Reversal { :by_idler(Idler { teeth, place }) }

test "each pair reverses the turning" {
  gears = unmarked([7, 10, 11, 12, 20, 21, 22])
  pairs = [pair(10, 20), pair(11, 21), pair(12, 22)]
  for (size, as_built) in [(1, Way.opposite), (2, Way.same), (3, Way.opposite)] {
    expect reversal_for(gears, pairs[..size], none) == :not_needed
    for way in Way.all {
      expected: Reversal = if way == as_built { :not_needed } else { idler(7, 0) }
      expect reversal_for(gears, pairs[..size], way) == expected
    }
  }
}

test "a gear that's in the train is only the idler if there's another copy" {
  expect reversal_for(unmarked([10, 20]), [pair(10, 20)], :same) == :by_motor
  expect reversal_for(unmarked([10, 20, 30]), [pair(10, 20)], :same) == idler(30, 0)
  expect reversal_for(unmarked([10, 20, 30, 10]), [pair(10, 20)], :same) == idler(10, 0)
  expect reversal_for(unmarked([10, 10, 30]), [pair(10, 10)], :same) == idler(30, 0)
  expect reversal_for(unmarked([10, 10, 20, 30]), [pair(10, 20), pair(10, 30)], :opposite)
    == :by_motor
}

test "a spare gear in another pitch is no use" {
  gears = marked("a", [10, 20]) + marked("b", [5, 10]) + unmarked([10])
  expect reversal_for(gears, [pair(10, 20, "a")], :same) == :by_motor
}

test "the idler is the smallest gear left over that meshes, in the first pair that it fits" (
  size: Pairs,
  spares: SmallBoxSize,
  kinds: (Sizes, Sizes),
  pitches: PitchCount,
) {
  left_over = in_pitches(any_box(spares, kinds), pitches)
  pairs = in_pitches(any_box(size, kinds), pitches)
    .map(driver => pair(driver.teeth, any_box(1, kinds)[0], driver.pitch))
  var gears = copy left_over, fits = List<(Teeth, Size)>()
  for place, used in pairs {
    for teeth in [used.driver, used.driven] {
      gears.insert(Sim.below(gears.size + 1), Gear { teeth, pitch: used.pitch })
    }

    for gear in left_over {
      if gear.pitch == used.pitch { fits.push((gear.teeth, place)) }
    }
  }

  expected: Reversal = if fits.min() is some((teeth, place)) {
    idler(teeth, place)
  } else {
    :by_motor
  }

  expect reversal_for(gears, pairs, if size == 2 { :opposite } else { :same }) == expected
}
