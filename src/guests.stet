// The travelers who use this road. Their tastes are constants, so nothing can change them.
import ./pantry { Ingredient }
import ./taste { Flavor, Thickness }

// `hour` is when they stop, and `bowls` is how many their party eats. They're in order of arrival.
pub table Guest | label: Str               | hour: Size | bowls: Size | party: Str {
  wren          | "Wren the post-rider"    | 11         | 2           | "with a stable boy"
  anselm        | "Brother Anselm"         | 11         | 3           | "with two novices"
  hob           | "Hob the carter"         | 12         | 3           | "with his two sons"
  tansy         | "Tansy the herbwife"     | 13         | 2           | "with her apprentice"
  odile         | "Lady Odile"             | 13         | 4           | "with her household"
  pip           | "Pip the goose-girl"     | 14         | 3           | "with her little brothers"
  marl          | "Marl the ferryman"      | 16         | 3           | "with two wet passengers"
  brask         | "Sergeant Brask"         | 17         | 5           | "with four recruits"
  yusra         | "Yusra the spice trader" | 18         | 3           | "with her muleteers"
  gudrun        | "Gudrun the drover"      | 19         | 4           | "with three hands"
  quill         | "Quill the tax clerk"    | 20         | 2           | "with his bodyguard"
  fen           | "Fen the fiddler"        | 21         | 4           | "with the band"
}

// How many times over a guest's party counts, on a day when `host` is at the head of a feast.
pub fn Guest.counts_as(self, host: Guest?) -> Size {
  if host == self { 3 } else { 1 }
}

pub fn Guest.bowls_wanted(self, host: Guest?) -> Size {
  claim result == if host == self { 3 * @bowls } else { @bowls }

  @counts_as(host) * @bowls
}

pub data Tastes { loves: Flavor, hates: Flavor, thickness: Thickness, favorite: Ingredient }

pub table tastes(guest: Guest) -> Tastes {
  :wren   => Tastes { loves: :fiery, hates: :earthy, thickness: :brothy, favorite: :bacon }
  :anselm => Tastes { loves: :earthy, hates: :fiery, thickness: :brothy, favorite: :turnips }
  :hob    => Tastes { loves: :savory, hates: :sour, thickness: :thick, favorite: :potatoes }
  :tansy  => Tastes { loves: :herby, hates: :fiery, thickness: :brothy, favorite: :mushrooms }
  :odile  => Tastes { loves: :herby, hates: :earthy, thickness: :hearty, favorite: :mutton }
  :pip    => Tastes { loves: :sweet, hates: :herby, thickness: :hearty, favorite: :carrots }
  :marl   => Tastes { loves: :sour, hates: :sweet, thickness: :hearty, favorite: :eel }
  :brask  => Tastes { loves: :savory, hates: :herby, thickness: :thick, favorite: :beans }
  :yusra  => Tastes { loves: :fiery, hates: :sour, thickness: :hearty, favorite: :onions }
  :gudrun => Tastes { loves: :earthy, hates: :sweet, thickness: :thick, favorite: :barley }
  :quill  => Tastes { loves: :sour, hates: :fiery, thickness: :brothy, favorite: :cabbage }
  :fen    => Tastes { loves: :sweet, hates: :earthy, thickness: :hearty, favorite: :apples }
}

claim every guest: Guest { tastes(guest).loves != tastes(guest).hates }

expect Guest.all.map(guest => guest.hour).is_sorted()
