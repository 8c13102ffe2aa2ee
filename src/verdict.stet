// What a guest makes of a bowl. Nothing here can see anything but the guest and the bowl.
import ./guests { Guest, tastes }
import ./pantry { Ingredient }
import ./pot { Stew, weight_of }
import ./taste { Flavor }

// `pence` is what's paid for each bowl. Even the worst is paid for, so an inn can always recover.
pub table Verdict | pence: Size {
  disgusted       | 1
  unimpressed     | 2
  content         | 3
  pleased         | 4
  delighted       | 6
}

// Something that a guest noticed in the bowl.
pub type Remark =
  | loved(Flavor)
  | liked(Flavor)
  | favorite(Ingredient)
  | right_thickness
  | rich
  | deep
  | missed(Flavor)
  | disliked(Flavor)
  | hated(Flavor)
  | too_much(Flavor)
  | too_thin
  | too_thick
  | nothing_to_chew
  | needs_salt
  | bland
  | bitter
  | burnt
  | raw(Ingredient)

pub table points(remark: Remark) -> Int {
  :loved(_)                                       => 3
  :favorite(_)                                    => 2
  :liked(_) or :right_thickness or :rich or :deep => 1
  :missed(_) or :disliked(_) or :nothing_to_chew or :needs_salt => -1
  :too_thin or :too_thick or :bitter              => -2
  :hated(_) or :too_much(_) or :bland             => -3
  :burnt or :raw(_)                               => -4
}

// The levels at which a guest notices a flavor, finds it strong, and can taste nothing else.
pub const noticeable = 15
pub const strong = 30

pub table overpowering(flavor: Flavor) -> Int {
  :salty  => 45
  :savory => 100
  else    => 70
}

// The percent of a bowl that has to be a guest's favorite, tender, for it to count.
pub const favorite_percent = 3

pub fn is_undercooked(bowl: Stew) -> Bool {
  // A bowl counts as raw once a twentieth of it is.
  spec raw = bowl.batches.sum(batch => if batch.stage() == :raw { batch.amount } else { 0 })
  claim result == (20 * raw >= weight_of(bowl))

  taste.percent_at(bowl, :raw) >= 5
}

pub fn is_burnt(bowl: Stew) -> Bool { taste.burnt(bowl) >= 10 }

// What anyone at all would say of this bowl.
pub fn common_remarks(bowl: Stew) -> List<Remark> {
  claim result.sum(remark => points(remark)) <= 2  // Nobody is won without their own tastes.
  claim every ingredient: Ingredient { not result.has(:favorite(ingredient)) }

  var remarks = List<Remark>()
  if is_burnt(bowl) { remarks.push(:burnt) }
  if is_undercooked(bowl) {
    rawest = Ingredient.all.max_by(ingredient => taste.amount_at(bowl, :raw, only: ingredient))
    remarks.push(:raw(rawest else panic("there are ingredients")))
  }

  for flavor in Flavor.all {
    if taste.level(bowl, flavor) >= overpowering(flavor) { remarks.push(:too_much(flavor)) }
  }

  levels = Flavor.all.map(flavor => taste.level(bowl, flavor))
  if levels.sum() < 50 and levels.all(level => level < strong) { remarks.push(:bland) }
  if taste.level(bowl, :bitter) >= noticeable { remarks.push(:bitter) }
  if taste.level(bowl, :salty) < 10 { remarks.push(:needs_salt) }
  if taste.percent_at(bowl, :tender) < 6 { remarks.push(:nothing_to_chew) }
  if taste.level(bowl, :savory) >= strong { remarks.push(:rich) }

  melted = Ingredient.all.count(each => taste.percent_at(bowl, :dissolved, only: each) >= 1)
  if melted >= 6 { remarks.push(:deep) }

  remarks
}

fn has_enough_of(bowl: Stew, favorite: Ingredient) -> Bool {
  // A favorite counts once 3% of the bowl is that ingredient, tender.
  spec tender = bowl.batches.sum(batch => {
    if batch.ingredient == favorite and batch.stage() == :tender { batch.amount } else { 0 }
  })

  claim result == (100 * tender >= 3 * weight_of(bowl))

  taste.percent_at(bowl, :tender, only: favorite) >= favorite_percent
}

// What only someone of these tastes would say of it.
fn personal_remarks(guest: Guest, bowl: Stew) -> List<Remark> {
  // A guest only praises their own favorite, and only if the bowl really holds some.
  claim every praised: Ingredient {
    if result.has(:favorite(praised)) {
      praised == tastes(guest).favorite
        and bowl.batches.any(batch => batch.ingredient == praised and batch.amount > 0)
    }
  }

  // Each remark is made when it's true of this guest and this bowl, and at no other time.
  spec theirs = tastes(guest)
  spec love = taste.level(bowl, theirs.loves)
  spec hate = taste.level(bowl, theirs.hates)
  claim every remark: Remark {
    result.has(remark) == match remark {
      :missed(flavor) => flavor == theirs.loves and love < 15
      :liked(flavor) => flavor == theirs.loves and 15 <= love < 30
      :loved(flavor) => flavor == theirs.loves and 30 <= love < overpowering(flavor)
      :disliked(flavor) => flavor == theirs.hates and 15 <= hate < 30
      :hated(flavor) => flavor == theirs.hates and hate >= 30
      :favorite(ingredient) => ingredient == theirs.favorite and has_enough_of(bowl, ingredient)
      :right_thickness => taste.thickness(bowl) == theirs.thickness
      :too_thin => Int(taste.thickness(bowl)) + 2 <= Int(theirs.thickness)
      :too_thick => Int(taste.thickness(bowl)) >= Int(theirs.thickness) + 2
      else => false
    }
  }

  wants = tastes(guest)
  var remarks = List<Remark>()

  loved = taste.level(bowl, wants.loves)
  if loved < noticeable {
    remarks.push(:missed(wants.loves))
  } else if loved < strong {
    remarks.push(:liked(wants.loves))
  } else if loved < overpowering(wants.loves) {
    remarks.push(:loved(wants.loves))
  }

  hated = taste.level(bowl, wants.hates)
  if hated >= strong {
    remarks.push(:hated(wants.hates))
  } else if hated >= noticeable {
    remarks.push(:disliked(wants.hates))
  }

  if has_enough_of(bowl, wants.favorite) { remarks.push(:favorite(wants.favorite)) }

  // One step from their liking passes without a word.
  steps_too_thick = Int(taste.thickness(bowl)) - Int(wants.thickness)
  if steps_too_thick == 0 { remarks.push(:right_thickness) }
  if steps_too_thick < -1 { remarks.push(:too_thin) }
  if steps_too_thick > 1 { remarks.push(:too_thick) }

  remarks
}

pub fn remarks(guest: Guest, bowl: Stew) -> List<Remark> {
  // The figure that `taste` shows for a favorite says whether it counts.
  spec favorite = tastes(guest).favorite
  claim result.has(:favorite(favorite)) == (taste.percent_at(bowl, :tender, only: favorite) >= 3)

  personal_remarks(guest, bowl) + common_remarks(bowl)
}

// A guest's own tastes count: a sound bowl delights them if it's just what they want.
pub proof fn a_perfect_bowl_delights(guest: Guest, bowl: Stew) {
  spec theirs = tastes(guest)

  require not is_undercooked(bowl) and not is_burnt(bowl)
  require common_remarks(bowl).sum(remark => points(remark)) >= 0
  require 30 <= taste.level(bowl, theirs.loves) < overpowering(theirs.loves)
  require taste.level(bowl, theirs.hates) < 15
  require has_enough_of(bowl, theirs.favorite) and taste.thickness(bowl) == theirs.thickness

  claim judge(guest, bowl) == :delighted

  prove personal_remarks(guest, bowl)
    == [:loved(theirs.loves), :favorite(theirs.favorite), :right_thickness]
  prove personal_remarks(guest, bowl).sum(remark => points(remark)) == 6
  prove remarks(guest, bowl) == personal_remarks(guest, bowl) + common_remarks(bowl)
  prove remarks(guest, bowl).sum(remark => points(remark)) >= 6
}

fn verdict_for(score: Int) -> Verdict {
  if score <= -4 { return :disgusted }
  if score <= -1 { return :unimpressed }
  if score <= 2 { return :content }
  if score <= 5 { return :pleased }
  :delighted
}

pub fn judge(guest: Guest, bowl: Stew) -> Verdict uses nothing {
  // Nobody is content with raw or burnt food, however well the rest suits them.
  claim if is_undercooked(bowl) or is_burnt(bowl) { result is :disgusted | :unimpressed }

  // Nor is anyone delighted if they can't taste what they love, or what they hate is strong.
  claim if result == :delighted {
    taste.level(bowl, tastes(guest).loves) >= 15 and taste.level(bowl, tastes(guest).hates) < 30
  }

  score = remarks(guest, bowl).sum(remark => points(remark))
  verdict_for(if is_undercooked(bowl) or is_burnt(bowl) { min(score, -1) } else { score })
}
