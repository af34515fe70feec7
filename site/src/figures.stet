// The figures that she sets, each with its range, and how they're read from what she types.
import json { Json }
import unicode
import ./surfaces { Dirt }

const most_rooms = 999
const most_ml = 10_000
const most_times = 21
const most_weeks = 52
const most_stock: Tenths = 999.9

pub type RoomCount = Int where 1 <= it <= most_rooms
pub type Ml = Int where 1 <= it <= most_ml
pub type Times = Int where 1 <= it <= most_times
pub type Weeks = Int where 1 <= it <= most_weeks

pub type Tenths = Decimal(1)

// How many bottles of a product are on the shelf.
pub type Stock = Tenths where 0.0 <= it <= most_stock

// How much mix a job takes each time, and how many times a week it's done.
pub data Use { ml: Ml, times: Times }

pub Use is Json

pub fn Use.weekly_ml(self) -> Int {
  claim result == @ml * @times and 1 <= result <= 210_000

  @ml * @times
}

pub table starting_use(dirt: Dirt) -> Use {
  :mud                                        => Use { ml: 1000, times: 5 }
  :dust or :fingerprints or :grease or :germs => Use { ml: 50, times: 5 }
  else                                        => Use { ml: 50, times: 1 }
}

// Each `accept_` function takes what she typed, and fails with this if it isn't a figure in range.
pub data Refusal { notice: Text }

pub fn accept_count(typed: Str) -> RoomCount {
  accept_whole(typed, "“Rooms like this”", most_rooms)
}

pub fn accept_ml(typed: Str) -> Ml { accept_whole(typed, "The ml of mix each time", most_ml) }

pub fn accept_times(typed: Str) -> Times { accept_whole(typed, "The times a week", most_times) }

pub fn accept_weeks(typed: Str) -> Weeks { accept_whole(typed, "“Weeks”", most_weeks) }

pub fn accept_stock(typed: Str) -> Stock {
  read_stock(typed) else fail Refusal {
    notice: "“On the shelf” must be from 0 to {most_stock} bottles, in tenths.",
  }
}

fn accept_whole(typed: Str, subject: Str, most: Int) -> Int {
  claim if succeeds { 1 <= result <= most }

  if read_whole(typed) is some(number) and 1 <= number <= most { return number }
  fail Refusal { notice: "{subject} must be a whole number from 1 to {most.with_commas()}." }
}

// Commas may only part thousands, as they do in the notices, so that "2,5" isn't taken for 25.
fn read_whole(typed: Str) -> Int? {
  text = unicode.trim(typed)
  number = try text.replace(",", "").parse_digits(10)
  if text.has(',') and text != number.with_commas() { none } else { number }
}

// Some phones have only a comma for a decimal mark.
fn read_stock(typed: Str) -> Stock? {
  text = unicode.trim(typed)
  if text.chars.any(unicode.is_letter) { return none }
  (whole, tenths) = text.cut(',')
  Stock.of(
    try Tenths.read(
      if tenths is some(digit) and digit.size == 1 { "{whole}.{digit}" } else { text }
    )
  )
}

expect ["0", "2.5", "2,5", ".50", "999.9"].filter_map(text => read_stock(text)?.units)
  == [0, 25, 25, 5, 9999]

expect ["", "-1", "0.25", "1000", "1,000"].all(text => read_stock(text) is none)
expect ["40", " 7 ", "10,000"].filter_map(text => read_whole(text)) == [40, 7, 10_000]

expect ["", " ", "2.0", "2.5", "2.01", "2,5", "0,500", "4O", "99999999999999999999"].all(
  text => read_whole(text) is none
)
