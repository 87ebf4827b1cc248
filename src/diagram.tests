fn drawn(shape: Shape, names: Str) -> Text {
  draw_table(shape, names.words().map(name => Text(name)))
}

test "a round table goes clockwise from the top" {
  expect drawn(:round, "Ada Ben Cy Di Eve Fay").lines() == [
    `            1 Ada`,
    `          .-------.`,
    `         /         \`,
    `  Fay 6 |           | 2 Ben`,
    `  Eve 5 |           | 3 Cy`,
    `         \         /`,
    `          '-------'`,
    `            4 Di`,
  ]
}

test "a long table lines up, even with wide letters" {
  expect drawn(:long, "Ada Ben Cy 美玲 Eve").lines() == [
    `         +-----------+`,
    `         |           | 1 Ada`,
    `   Eve 5 |           | 2 Ben`,
    `  美玲 4 |           | 3 Cy`,
    `         +-----------+`,
  ]
}

test "every place is drawn once, next to its number" {
  size = each(1..=24)
  drawing = draw_table(each(Shape.all), List.filled_by(size, at => "<{at + 1}>"))
  words = drawing.words().list().join(" ")
  for number in 1..=size {
    expect drawing.count("<{number}>") == 1
    expect words.contains("{number} <{number}>") or words.contains("<{number}> {number}")
  }
}

test "places that are drawn across a long table from each other are straight ahead" {
  size = each(2..=12)
  places = room.Table("Rose", 0, :long, size).places
  for line in draw_table(:long, List.filled(size, Text(""))).lines() {
    if line.words().filter_map(word => word.to_int()) is [left, right] {
      expect places[left - 1].direction_to(places[right - 1]) == :ahead
    }
  }
}

// Where a number is drawn: on which line, and on which side of the table.
data Spot { line: Int, is_on_the_right: Bool }

fn spots_at_long_table(size: Size) -> Map<Int, Spot> {
  var spots = Map<Int, Spot>()
  for line, text in draw_table(:long, List.filled(size, Text(""))).lines() {
    for column, cell in text.split('|').list() {
      if cell.trim().to_int() is some(number) {
        spots[number] = Spot { line, is_on_the_right: column > 0 }
      }
    }
  }

  spots
}

test "steps and sides at a long table are what you'd count on its drawing" {
  size = each(1..=25)
  spots = spots_at_long_table(size)
  places = room.Table("Rose", 0, :long, size).places
  for here in places {
    for there in places {
      (from, to) = (spots[here.number], spots[there.number])
      down = to.line - from.line
      expect here.steps_to(there) == down.abs() + Int(from.is_on_the_right != to.is_on_the_right)

      // Someone on the right of the page faces left, so their left hand is down the page.
      expect (here.direction_to(there) == :ahead) == (down == 0)
      expect (here.direction_to(there) == :left)
        == if from.is_on_the_right { down > 0 } else { down < 0 }
    }
  }
}
