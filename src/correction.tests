import ./bench { acid, added, refill, start }

fn original() -> Titration { Titration(acid(), [start(0), added(10), added(20)]) }

fn replacing(number: Int, reading: Reading) -> SavedCorrection {
  :replace_reading(NumberedReading { number, reading })
}

fn inserting(number: Int, reading: Reading) -> SavedCorrection {
  :insert_reading(NumberedReading { number, reading })
}

fn removing(number: Int) -> SavedCorrection { :remove_reading(Numbered { number }) }

fn refusal_of(correction: SavedCorrection) -> Text {
  _ = apply_saved(original(), [correction]) catch e { return copy e.client_code() }
  "accepted"
}

test "each correction counts the readings as the last one left them" {
  corrected =
    apply_saved(original(), [removing(2), replacing(2, added(21)), inserting(3, added(22))])
  expect corrected.readings == [start(0), added(21), added(22)]
}

test "a forgotten refill can be put in" {
  corrected = apply_saved(original(), [inserting(3, refill(1))])
  expect corrected.results().delivered_ml == 29
}

test "only the end result has to follow the rules" {
  expect refusal_of(replacing(2, added(30))) == "goes_down"
  corrected = apply_saved(original(), [replacing(2, added(30)), replacing(3, added(40))])
  expect corrected.results().delivered_ml == 40
}

test "the burette can't be made smaller than its readings" {
  expect refusal_of(:replace_setup(NewSetup { setup: Setup { ..acid(), capacity_ml: 20 } }))
    == "accepted"
  expect refusal_of(:replace_setup(NewSetup { setup: Setup { ..acid(), capacity_ml: 19.99 } }))
    == "over_capacity"
}

expect refusal_of(removing(1)) == "no_start"
expect refusal_of(removing(each(Int.min_value(), 0, 4))) == "no_such_reading"
expect refusal_of(replacing(each(0, 4), added(30))) == "no_such_reading"
expect refusal_of(inserting(each(0, 5), added(30))) == "no_such_reading"
