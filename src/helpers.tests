import ./train { Side, Teeth, Train }

fn side_of(gears: [Teeth]) -> Side {
  var side = Side.empty()
  for gear in gears { side = side.plus(gear) }
  side
}

pub fn train_of(drivers: [Teeth], driven: [Teeth]) -> Train {
  Train { drivers: side_of(drivers), driven: side_of(driven) }
}
