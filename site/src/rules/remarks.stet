// The judge's remark, which names a crepe's worst fault, or else praises it.
import ./cell { Percent }
import ./judge { Verdict }
import ./measures { Color, Lifted }
import ./thresholds {
  bad_tear, charcoal_doneness, charcoal_percent, dark_doneness, fair_mark, first_pale_doneness,
  flipping_doneness, forgiven_percent, heap_mark, least_width_cm, most_raw, most_spilled, nick,
  second_pale_doneness, superb_score,
}

pub table Remark | words: Str {
  runny          | "Still wet on top. Wait until the shine has gone."
  soggy          | "Done below, but wet on top. Spread it thinner."
  first_burnt    | "The first side is charcoal. Flip as the steam dies down."
  second_burnt   | "The second side is charcoal. Serve it much sooner."
  both_burnt     | "The first side is charcoal, and so is the second."
  pancake        | "That's a pancake. Sweep it out much wider."
  torn           | "Torn. Once a patch turns dull, leave it alone."
  spilled        | "The tray ate well. Stop short of the edge."
  lopsided       | "A fine map of Brittany. Keep your circles centered."
  lumpy          | "Thick and thin. Start in the middle, and don't slow down."
  first_pale     | "The first side is pale. Give it a few more seconds."
  first_dark     | "The first side is dark. Flip it a few seconds sooner."
  second_pale    | "The second side is pale. Wait for the freckles."
  second_dark    | "The second side is dark. Serve it a little sooner."
  good           | "A good crepe. Nobody would send it back."
  superb         | "Round, golden and edged with lace. Magnifique!"
}

// What the judge would call a side's color. The advice doesn't go by this, since it warns that a
// side is burning when that's only part of the way from dark to charcoal.
type Shade = pale | right | dark | charcoal

fn shade_of(color: Color) -> Shade {
  claim if color.spoilage.is_burnt_over(25) returns true { result == :charcoal }
  claim if color.spoilage.is_burnt_over(10) returns true { result is :dark | :charcoal }

  Color { side, doneness, spoilage } = color
  if doneness > charcoal_doneness or spoilage.is_burnt_over(charcoal_percent) { return :charcoal }
  if doneness > dark_doneness or spoilage.is_burnt_over(forgiven_percent) { return :dark }
  pale_doneness = if side == :first { first_pale_doneness } else { second_pale_doneness }
  if doneness < pale_doneness { :pale } else { :right }
}

// The faults are in order, from the worst. Smears that are left without a crepe aren't charcoal.
pub fn at_flip(marks: Verdict, crepe: Lifted) -> Remark {
  shade = shade_of(crepe.first_side)
  is_small = marks.width_cm < least_width_cm
  is_wet = crepe.first_side.spoilage.raw > most_raw
  is_worse_than_nicked = is_small or is_wet or marks.evenness < heap_mark

  if shade == :charcoal and crepe.shape is not none { return :first_burnt }
  if crepe.torn >= bad_tear or (crepe.torn > nick and not is_worse_than_nicked) { return :torn }
  if is_small { return :pancake }
  if is_wet {
    return if crepe.first_side.doneness > flipping_doneness { :soggy } else { :runny }
  }

  if crepe.spilled > most_spilled { return :spilled }
  if marks.roundness < min(marks.evenness, fair_mark) { return :lopsided }
  if marks.evenness < fair_mark { return :lumpy }
  if shade == :dark { return :first_dark }
  if shade == :pale { return :first_pale }
  praise(marks.score)
}

// `verdict` still has the remark from the flip. Of the second side's faults, only charcoal is worse
// than any that was found then.
pub fn at_serving(verdict: Verdict, second_side: Color) -> Remark {
  match shade_of(second_side) {
    :charcoal => if verdict.remark == :first_burnt { :both_burnt } else { :second_burnt }
    _ if verdict.remark is not :good | :superb => verdict.remark
    :dark => :second_dark
    :pale => :second_pale
    :right => praise(verdict.score)
  }
}

fn praise(score: Percent) -> Remark {
  if score < superb_score { :good } else { :superb }
}
