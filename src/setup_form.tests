fn typing(field: Field, text: Str) -> Setup {
  var form = Form.new(Setup {})
  form.entries[Int(field)] = text
  form.read()
}

test "a form that's left alone gives back its setup" (setup: Setup) {
  if setup.carton.fits_on(setup.pallet) { expect Form.new(setup).read() == setup }
}

test "weights are typed in kilograms, and spaces are ignored" {
  expect typing(:carton_weight, " 12.345 ") == Setup { carton_grams: 12_345 }
  expect typing(:pallet_weight, "1000") == Setup { pallet_grams: 1_000_000 }
}

test "a number that's out of range or badly written is refused, by name" {
  expect typing(
    :min_support,
    each("0", "101", "", "7.5", "most", "99999999999999999999"),
  ) fails Invalid { message: "Least support must be 1 to 100 %, a whole number." }
  expect typing(:carton_weight, each("0", "-1", "8,5", "1.0005", "1000.001")) fails Invalid {
    message: "Carton weight must be 0.001 to 1000 kg, to the gram.",
  }
}

test "every field refuses what's just outside its range" {
  field = each(Field.all)
  expect typing(field, field.format(each(field.low - 1, field.high + 1))) fails Invalid { .. }
}

test "a limit may be blank, as it is in a new plan" {
  expect Form.new(Setup {}).entries.last_items(3).all(entry => entry.is_empty())
  expect typing(each(Field.height_limit, :weight_limit, :load_limit), each("", "  ")) == Setup {}
}

test "limits go up to 10,000 mm and 100,000 kg" {
  expect typing(:height_limit, "10000").limits == Limits { height: 10_000 }
  expect typing(:weight_limit, "100000").limits == Limits { weight: 100_000_000 }
  expect typing(:load_limit, "0.001").limits == Limits { load: 1 }
  expect typing(:height_limit, each("0", "10001", "1.5", "none")) fails Invalid {
    message: "Height limit must be 1 to 10000 mm, a whole number.",
  }

  expect typing(:load_limit, each("0", "100000.001", "1.0005")) fails Invalid {
    message: "Load limit must be 0.001 to 100000 kg, to the gram.",
  }
}

test "a carton has to fit on the pallet one way or the other" {
  expect typing(:carton_depth, "1200").carton.depth == 1200
  expect typing(:carton_depth, "1201") fails Invalid {
    message: "That carton is larger than the pallet.",
  }
}
