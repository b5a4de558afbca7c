test "a day's prints differ in both color and motif" (seed: Int) {
  prints = generate(seed)
  expect Set.of(prints.map(print => print.colorway)).size == print_count
  expect Set.of(prints.map(print => print.motif)).size == print_count
}

test "a seed always gives the same prints, and another seed gives others" {
  expect generate(7) == generate(7) and generate(7) != generate(8)
}

test "every motif varies, and is drawn with real numbers" {
  motif = each(Motif.all)
  var rng = random.new(1)
  drawings = List.filled_by(20, _ => motif.draw(edit rng).map(mark => mark.outline).join(""))
  expect Set.of(drawings).size >= 3
  expect not drawings.any(drawing => drawing.lower_ascii().contains("nan"))
}
