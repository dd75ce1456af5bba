// Tests that file names keep their extension.

import random
import series { Cycle }
import ./helpers {
  labels, no_cycles, pick, shifts, with_calendar, with_cycles, with_dates, with_working_days,
}

test "a lone file name keeps its extension" {
  expect with_calendar.best("IMG_1234.mp4").next() == "IMG_1235.mp4"
  expect with_calendar.best("IMG_1234.MP4").next() == "IMG_1235.MP4"
  expect with_calendar.rival("IMG_1234.MP4")?.next() == "IMG_1234.MP5"
  expect with_calendar.best("Lecture 1.mp4").next() == "Lecture 2.mp4"
  expect with_calendar.best("Lecture 1.mp4").previous() == "Lecture 0.mp4"
  expect with_calendar.best("Side A.m4a").next() == "Side B.m4a"
}

test "a cycle in a lone file name doesn't carry into its extension" {
  expect with_calendar.best("Report Dec.mp4").next() == "Report Jan.mp4"
  expect with_calendar.rival("Report Dec.mp4")?.next() == "Report Jan.mp5"
}

test "a cycle's name that's only part of an extension doesn't change it" {
  month_numbers = Cycle.of_numbers(1, 12)
  expect with_cycles([month_numbers]).best("IMG_1234.mp4").next() == "IMG_1235.mp4"
  expect with_cycles([month_numbers]).rival("IMG_1234.mp4")?.next() == "IMG_1234.mp5"
  expect with_cycles([month_numbers, series.short_months]).best("Report Dec.mp4").next()
    == "Report Jan.mp4"
  expect with_cycles([Cycle.of_numbers(1, 6)]).best("Lecture 1.mp4").next() == "Lecture 2.mp4"
}

test "an extension counts if nothing else can, if it's a cycle's name, or if the examples say so" {
  expect with_calendar.best("report.v2").next() == "report.v3"
  expect with_calendar.best("song.mp3").next() == "song.mp4"
  expect with_cycles([Cycle(["AM", "PM"])]).best("take.PM1").next() == "take.AM2"
  expect with_calendar.best("2024.Q4").next() == "2025.Q1"
  expect with_calendar.best("take 1.mp3|take 1.mp4").next() == "take 1.mp5"
  expect with_calendar.best("Nov.mp4|Dec.mp4|Jan.mp5").next() == "Feb.mp5"
}

test "an ending such as .7z, .3gp or .W05 isn't an extension" {
  expect with_calendar.best("2024.W05").next() == "2024.W06"
  expect with_calendar.best("1.2.3").next() == "1.2.4"
  expect no_cycles.best("1.7z").next() == "1.8z"
  expect no_cycles.best("IMG_1234.3gp").next() == "IMG_1234.4gp"
  expect no_cycles.best("1.m3u8").next() == "1.m3u9"
  expect no_cycles.best("1.h264").next() == "1.h265"
  expect no_cycles.best("A.c").next() == "A.d"
  expect no_cycles.best("1.mpg4").next() == "1.mpg5"
  expect no_cycles.best("1.mp4 ").next() == "1.mp5 "
  expect no_cycles.best("1-mp4").next() == "1-mp5"
  expect no_cycles.best("1.é4").next() == "1.é5"
  expect no_cycles.best("1.v-4").next() == "1.v-5"
}

type Piece = Int where 0 <= it < 16
type Start = Int where 0 <= it < 6
type Ending = Int where 0 <= it < 7

// Each kind of counter, and text that can't count.
const pieces: List<Text> = [
  "0", "9", "1234", "007", "2024", "A", "Z", "b", "TV", "Dec", "Q4", "Sunday", "clip", "é", "v2",
  ".",
]

// No extension that's made of these is a cycle's name, though part of one may be.
const letters: List<Text> = ["a", "m", "z", "A", "P", "Z"]
const letters_and_digits: List<Text> = ["a", "p", "P", "Z", "0", "4", "9"]

test "a lone file name with something else to count keeps its extension in every label" (
  drawn_name: [Piece],
  has_spaces: Bool,
  drawn_extension: (Start, Ending, Ending?),
) {
  cycles =
    each(series.calendar, [Cycle.of_numbers(0, 12), Cycle(["a", "P", "Z"])] + series.calendar)
  name = drawn_name.first_items(4).map(at => pieces[at]).join(if has_spaces { " " } else { "" })
  (first, second, third) = drawn_extension
  var extension = ".{letters[first]}{letters_and_digits[second]}"
  if third is some(at) { extension.add(letters_and_digits[at]) }
  if extension.bytes.count(byte => byte.is_digit()) == 2 { return }

  // The ! ends the name as the dot does, and keeps the name's own ending from being an extension.
  plain = (series.infer(["{name}!"], cycles) catch :no_counter { return }).best()
  file = series.infer([name + extension], cycles).best()
  for index in -30..30 {
    expect file.label_at(index) == plain.label_at(index).map(label => label.replace("!", extension))
  }
}

test "two file names keep an extension that's the same in both" {
  setup = each(with_calendar, with_dates)
  expect setup.fit("Report Nov.mp4|Report Dec.mp4") is :ambiguous(best, rival)
    and best.next() == "Report Jan.mp4"
    and rival.next() == "Report Jan.mp5"
  expect setup.best("Report Jan.mp4|Report Feb.mp4").previous() == "Report Dec.mp4"

  years = setup.adding([Cycle.of_numbers(1, 12)]).fit("Report 2024 Nov.mp4|Report 2024 Dec.mp4")
  expect years.best().next() == "Report 2025 Jan.mp4"
}

test "an extension that changes in the examples, or is a cycle's name, still counts" {
  setup = each(with_calendar, with_dates)
  expect setup.best("take 1.mp3|take 1.mp4").next() == "take 1.mp5"
  expect setup.best("Nov.mp4|Dec.mp4|Jan.mp5").next() == "Feb.mp5"
  expect setup.adding([Cycle(["mp4", "avi"])]).best("Nov.mp4|Dec.mp4").next() == "Jan.avi"
}

test "a cycle's name that runs into the extension only counts first if it can't change it" {
  mixed = [Cycle(["a.mp4", "b.mp4", "c.avi"])]
  expect with_calendar.adding(mixed).best("a.mp4|b.mp4").next() == "c.mp4"
  expect with_calendar.adding(mixed).best("7 b.mp4").next() == "8 b.mp4"
  expect with_calendar.adding([Cycle(["a.mp4", "b.mp4"])]).best("a.mp4|b.mp4").next() == "a.mp4"
  expect with_calendar.adding([Cycle([".mp4", ".avi"])]).best("Nov.mp4|Dec.mp4").next() == "Jan.avi"
}

const endings: List<Text> = [".mp4", ".MP3", ".B2", ".m4a", ".mpZ", ".bz2", ".jpg"]

// These have names for parts of those endings, and names that run into them from before the dot.
const risky_cycles: List<Text> = [
  "1 2 3 4 5 6 7 8 9 10 11 12",
  "A B Z",
  "mp MP bz",
  ".mp .MP .av",
  "Nov. Dec. May",
  "Nov.mp4 Dec.mp4 Jan.avi",
]

fn drawn_risky_cycles(edit rng: random.Rng) -> List<Cycle> {
  var cycles = series.calendar + [shifts]
  for names in risky_cycles {
    if rng.below(2) == 0 { cycles.push(Cycle(names.words().map(name => copy name))) }
  }

  rng.shuffle(edit cycles)
  cycles
}

// What a name may have, in each of three examples.
const name_parts: List<Text> = [
  "Oct|Nov|Dec",
  "Nov|Dec|Jan",
  "Q2|Q3|Q4",
  "Sun|Sat|Fri",
  "Early|Late|Night",
  "(7)|(8)|(9)",
  "2024|2024|2024",
  "2024-01-05|2024-01-05|2024-01-05",
  "B|B|B",
  "clip|clip|clip",
]

test "any file names with the same extension keep it in every label" (seed: u64) {
  var rng = random.new(seed)
  parts = List.filled_by(1 + rng.below(3), _ => labels(pick(edit rng, name_parts)))
  ending = pick(edit rng, endings)
  examples: List<Text> =
    List.filled_by(2 + rng.below(2), at => parts.map(part => part[at]).join(" ") + ending)
  best = series.infer(examples, drawn_risky_cycles(edit rng), each(none, some(:day_first))).best()
  for index in -40..40 { expect best.label_at(index)?.ends_with(ending) != false }
}

test "a lone file name with a date keeps its extension, though a cycle has part of it" {
  for (label, next) in [
    ("Minutes 2024-01-31.mp4", "Minutes 2024-02-01.mp4"),
    ("Podcast 2024-01.mp3", "Podcast 2024-02.mp3"),
    ("backup-20240131.tar.bz2", "backup-20240201.tar.bz2"),
  ] {
    expect with_dates.adding([Cycle.of_numbers(1, 12)]).fit(label) is :ambiguous(best, _)
      and best.next() == next
  }

  expect with_dates.adding([Cycle(["A", "B", "C"])]).best("2024-01.B2").next() == "2024-02.B2"
}

test "a lone file name doesn't count in its extension because its date is on a weekend" {
  expect with_working_days.using([])
    .best(each("Minutes 2024-01-06.mp4", "Sun 7 Jan 2024.V2", "20240106.Q4")) fails :no_counter
  expect with_working_days.after("Minutes 2024-01-05.mp4") == "Minutes 2024-01-08.mp4"
  expect with_working_days.after("Take 7 2024-01-06.mp4") == "Take 8 2024-01-06.mp4"
  expect with_working_days.after("2024-01-06.Q4") == "2024-01-06.Q1"
  expect with_working_days.after("2024-01-06.mp3|2024-01-06.mp4") == "2024-01-06.mp5"
  expect with_working_days.after("song.mp3") == "song.mp4"
}

const date_forms: List<Text> = ["2024-01-31", "2024-01", "20240131", "Fri 5 Jan 2024", "5.1.2024"]

test "any lone file name with a date goes on as it does without its extension" (seed: u64) {
  var rng = random.new(seed)
  var parts = List.filled_by(rng.below(3), _ => labels(pick(edit rng, name_parts))[0])
  parts.insert(rng.below(parts.size + 1), pick(edit rng, date_forms))
  (name, ending) = (parts.join(" "), pick(edit rng, endings))
  (cycles, working_days) = (drawn_risky_cycles(edit rng), each(false, true))

  plain = series.infer(["{name}!"], cycles, :day_first, working_days).best()
  file = series.infer([name + ending], cycles, :day_first, working_days).best()
  for index in -30..30 {
    expect file.label_at(index) == plain.label_at(index).map(label => label.replace("!", ending))
  }
}
