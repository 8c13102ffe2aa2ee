// Puts a guest's verdict into words. The day changes the phrasing, and never the opinion.
import ./guests { Guest }
import ./pantry { Ingredient }
import ./pot { Batch, Stew }
import ./taste { Flavor }
import ./verdict { Remark, Verdict, points }
import ./words

// Names a batch by when it went in, as in "Monday's turnips".
pub fn batch_name(batch: Batch, today: Size) -> Text {
  name = batch.ingredient.name
  if batch.day == 0 { return "your gran's {name}" }
  match today - batch.day {
    0 => "this morning's {name}"
    1 => "yesterday's {name}"
    2..=6 => "{words.weekday(batch.day)}'s {name}"
    7..=13 => "last week's {name}"
    else => "the old {name} from day {batch.day}"
  }
}

table quality(flavor: Flavor) -> Str {
  :savory => "meatiness"
  :sweet  => "sweetness"
  :earthy => "earthiness"
  :sour   => "sharpness"
  :herby  => "greenness"
  :fiery  => "heat"
  :salty  => "salt"
  :bitter => "bitterness"
}

// The ways to say a remark, which is one of all that's `spoken`. Those that name a source are only
// made of a flavor that's there.
fn phrasings(remark: Remark, spoken: [Remark], bowl: Stew, today: Size) -> List<Text> {
  match remark {
    :loved(flavor) => [
      "Oh, that's properly {flavor.name}! That'll be {source(bowl, flavor, today)}.",
      "Such {quality(flavor)}! Bless {source(bowl, flavor, today)}.",
      "I'd walk a mile for the {quality(flavor)} of {source(bowl, flavor, today)}.",
    ]
    :liked(flavor) => [
      "A nice hint of {source(bowl, flavor, today)}, though I could stand it more {flavor.name}.",
      "I like the little {quality(flavor)} from {source(bowl, flavor, today)}.",
    ]
    :favorite(ingredient) => [
      "Ah, {ingredient.name}, and done just right!",
      "Tender {ingredient.name}! How did you know?",
    ]
    :right_thickness => [
      "Good and {taste.thickness(bowl).name}, as I like it.",
      "It sits on the spoon just as it should.",
    ]
    :rich => [
      "There's goodness in it from {source(bowl, :savory, today)}.",
      "It's rich with {source(bowl, :savory, today)}.",
    ]
    :deep => ["You can taste the years in this.", "There's layer on layer in that broth."]
    :missed(flavor) => [
      "I do wish it were more {flavor.name}.",
      "I kept hoping for more {quality(flavor)}.",
    ]
    :disliked(flavor) => [
      "It's a shade {flavor.name} for me. I blame {source(bowl, flavor, today)}.",
      "I could do without the {quality(flavor)} of {source(bowl, flavor, today)}.",
    ]
    :hated(flavor) => [
      "I can't abide {flavor.name} food, and this reeks of {source(bowl, flavor, today)}.",
      "Ugh, so {flavor.name}! There's no getting away from {source(bowl, flavor, today)}.",
    ]
    :too_much(flavor) => [
      "It's so {flavor.name} that I can hardly get past {source(bowl, flavor, today)}.",
      "Far too {flavor.name}! What possessed you, with {source(bowl, flavor, today)}?",
    ]
    :too_thin => ["It's so thin I can see the bottom of the bowl.", "I wanted a meal, not a drink."]
    :too_thick => ["It's so thick that my spoon stands up.", "You could point a wall with this."]
    :nothing_to_chew => [
      "It could do with more tender pieces to chew.",
      "I fished about for tender pieces, and came up short.",
    ]
    :needs_salt => ["It wants salt.", "Has the salt cart not been by?"]
    :bland => ["It wants a good deal more flavor.", "Did the stew only pass by this water?"]
    :bitter => [
      "There's a bitter edge from {source(bowl, :bitter, today)}.",
      "Something's turned bitter. I'd say {source(bowl, :bitter, today)}.",
    ]
    :burnt => ["It's burnt.", "It tastes of the bottom of the pot, and the chimney too."]
    // Someone who has just praised an ingredient has to say which of it is raw.
    :raw(ingredient) if spoken.has(:favorite(ingredient)) => [
      "But you can't serve {raw_source(bowl, ingredient, today)} raw like this!",
    ]
    :raw(ingredient) => [
      "I've just bitten into raw {ingredient.name}!",
      "You can't serve {ingredient.name} raw like this!",
    ]
  }
}

fn source(bowl: Stew, flavor: Flavor, today: Size) -> Text {
  batch_name(taste.main_source(bowl, flavor) else panic("a flavor comes from something"), today)
}

// Names the day that most of this raw ingredient is from, or the oldest of those that tie.
fn raw_source(bowl: Stew, ingredient: Ingredient, today: Size) -> Text {
  raw = bowl.batches.filter(batch => batch.ingredient == ingredient and batch.stage() == :raw)
  var by_day = Map<Size, Int>()
  for batch in raw { by_day.get_or_insert(batch.day, 0) += batch.amount }
  most = raw.max_by(batch => (by_day[batch.day], -batch.day))
  batch_name(most else panic("what's called raw is there"), today)
}

table parting(guest: Guest, opinion: Verdict) -> Str {
  :wren   | :disgusted   => "My horse wouldn't touch it."
  :wren   | :unimpressed => "I've had better from a saddlebag."
  :wren   | :content     => "That'll get me to the next stage."
  :wren   | :pleased     => "Worth being late for."
  :wren   | :delighted   => "Hang the post, I'm licking the bowl!"
  :anselm | :disgusted   => "I shall count it as penance."
  :anselm | :unimpressed => "We are taught to be grateful."
  :anselm | :content     => "It is sufficient, and that is much."
  :anselm | :pleased     => "A small mercy on a long road."
  :anselm | :delighted   => "I shall have to confess how I enjoyed that."
  :hob    | :disgusted   => "I'll grease the axle with the rest."
  :hob    | :unimpressed => "Well. It was warm."
  :hob    | :content     => "Fills a hole."
  :hob    | :pleased     => "That'll stick to the ribs."
  :hob    | :delighted   => "Don't tell the wife, but it beats hers."
  :tansy  | :disgusted   => "I have a root for what this will do to me."
  :tansy  | :unimpressed => "I wouldn't prescribe it."
  :tansy  | :content     => "It'll do nobody any harm."
  :tansy  | :pleased     => "There's healing in that."
  :tansy  | :delighted   => "Sell this and you'll put me out of trade!"
  :odile  | :disgusted   => "Have the carriage brought round."
  :odile  | :unimpressed => "How very rustic."
  :odile  | :content     => "Adequate, for an inn."
  :odile  | :pleased     => "One is agreeably surprised."
  :odile  | :delighted   => "I shall dismiss my cook."
  :pip    | :disgusted   => "Even the geese won't!"
  :pip    | :unimpressed => "Do I have to finish it?"
  :pip    | :content     => "It's all right, I suppose."
  :pip    | :pleased     => "Can I scrape the bowl?"
  :pip    | :delighted   => "It's the best thing that's EVER happened!"
  :marl   | :disgusted   => "I've bailed better out of the boat."
  :marl   | :unimpressed => "Hm."
  :marl   | :content     => "It'll float."
  :marl   | :pleased     => "Aye. That's not bad."
  :marl   | :delighted   => "I'd row upstream for that."
  :brask  | :disgusted   => "I've been besieged, and ate better."
  :brask  | :unimpressed => "Barracks fare."
  :brask  | :content     => "Passes muster."
  :brask  | :pleased     => "A man could march on that."
  :brask  | :delighted   => "On your feet, lads, and salute that pot!"
  :yusra  | :disgusted   => "Nine countries, and never the like."
  :yusra  | :unimpressed => "I would not carry it far."
  :yusra  | :content     => "A fair trade."
  :yusra  | :pleased     => "I shall mention you along the road."
  :yusra  | :delighted   => "Name your price for the recipe!"
  :gudrun | :disgusted   => "I wouldn't dip sheep in it."
  :gudrun | :unimpressed => "The dog can have the rest."
  :gudrun | :content     => "Honest enough."
  :gudrun | :pleased     => "That's put the feeling back in my feet."
  :gudrun | :delighted   => "I'm moving the drove road past your door."
  :quill  | :disgusted   => "I am minded to fine you."
  :quill  | :unimpressed => "I shall note it as a loss."
  :quill  | :content     => "It appears to be in order."
  :quill  | :pleased     => "I find a modest surplus of merit."
  :quill  | :delighted   => "I may mislay your assessment."
  :fen    | :disgusted   => "There's a dirge in this."
  :fen    | :unimpressed => "A bit flat."
  :fen    | :content     => "It keeps time."
  :fen    | :pleased     => "Now that has a tune to it."
  :fen    | :delighted   => "I'm naming a reel after this stew!"
}

// How many compliments and complaints go with each verdict, at most.
table balance(opinion: Verdict) -> (Size, Size) {
  :disgusted   => (0, 2)
  :unimpressed => (1, 2)
  :content     => (1, 1)
  :pleased     => (2, 1)
  :delighted   => (2, 0)
}

// The strongest of what the guest noticed, in the order that they say it.
fn spoken_remarks(guest: Guest, bowl: Stew) -> List<Remark> {
  noticed = verdict.remarks(guest, bowl).sorted_by(remark => -points(remark).abs())
  (compliments, complaints) = balance(verdict.judge(guest, bowl))
  noticed.filter(remark => points(remark) > 0).first_items(compliments)
    + noticed.filter(remark => points(remark) < 0).first_items(complaints)
}

// `turn` is their place among the day's guests, so that neighbors don't use the same words.
pub fn comment(guest: Guest, bowl: Stew, today: Size, turn: Size) -> Text {
  spoken = spoken_remarks(guest, bowl)
  var speech = ""
  for at, remark in spoken {
    ways = phrasings(remark, spoken, bowl, today)
    speech += "{ways[(today + turn + at) % ways.size]} "
  }

  speech + parting(guest, verdict.judge(guest, bowl))
}
