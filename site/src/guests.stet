// The people who come to dinner.
import ./items { Item }

// How someone looks about. `reach` is how far they see, `spread` is half the angle of their view,
// and `sweep` is how far their head turns each way. They need `notice` milliseconds of you to think
// of something, and fret after `composure` without you. `stake` multiplies their tip.
pub table Temper | reach: F64 | spread: F64 | sweep: F64 | notice: Size | composure: Size
    | stake: Size {
  easygoing | 290.0 | 25.0 | 55.0  | 600 | 40_000 | 1
  reader    | 290.0 | 25.0 | 35.0  | 600 | 44_000 | 1
  smitten   | 185.0 | 30.0 | 25.0  | 800 | 52_000 | 1
  fussy     | 320.0 | 25.0 | 70.0  | 500 | 30_000 | 1
  child     | 200.0 | 30.0 | 180.0 | 300 | 40_000 | 1
  critic    | 480.0 | 13.0 | 60.0  | 400 | 30_000 | 3
}

pub table Guest | title: Str      | temper: Temper | favorite: Item {
  colonel       | "Colonel Pym"   | :fussy         | :mustard
  dowager       | "Lady Ashby"    | :fussy         | :wine
  vicar         | "The Vicar"     | :easygoing     | :cake
  doctor        | "Dr Okafor"     | :easygoing     | :soup
  professor     | "Professor Lin" | :reader        | :bread
  poet          | "Miss Quill"    | :reader        | :wine
  banker        | "Mr Sterling"   | :reader        | :mustard
  juliet        | "Juliet"        | :smitten       | :cake
  ravi          | "Ravi"          | :smitten       | :wine
  captain       | "Captain Roe"   | :easygoing     | :bread
  aunt          | "Aunt Mabel"    | :easygoing     | :mustard
  singer        | "Madame Vox"    | :fussy         | :soup
  painter       | "Mr Umber"      | :easygoing     | :bread
  judge         | "Judge Amadi"   | :reader        | :soup
  nanny         | "Nanny Bell"    | :easygoing     | :mustard
  toby          | "Little Toby"   | :child         | :cake
  tilly         | "Little Tilly"  | :child         | :bread
  critic        | "The Critic"    | :critic        | :wine
}

// Every other wish is the guest's favorite, starting with the first, so it pays to know them.
pub fn Guest.wish(self, earlier_wishes: Int) -> Item {
  if earlier_wishes % 2 == 0 { return @favorite }
  Item.all[(Int(self) + earlier_wishes).floor_mod(Item.all.size)]
}

claim every temper: Temper {
  300 <= temper.notice <= 800 and 30_000 <= temper.composure <= 52_000
}
