// What can befall each figure, and where.
import ./cast { Figure }
import ./house { Room }

pub table Deed | words: Str {
  fall         | "fall face down"
  sink         | "sink beneath the waves"
  behead       | "be struck off at a blow"
  carry_out    | "be carried out feet first"
  expire       | "breathe its last"
  trample      | "be trampled underfoot"
  cut          | "be put to the knife"
  snatch       | "be carried off untimely"
  burn         | "be wreathed in flame"
  collapse     | "come to utter ruin"
  bury         | "be laid in the earth"
  ascend       | "be raised on high"
  wreck        | "be dashed upon the rocks"
  devour       | "be devoured by wild beasts"
  cast_out     | "be cast into outer darkness"
  petrify      | "be turned to stone"
  stick        | "come to a sticky end"
  drain        | "be drained to the last drop"
  vanish       | "vanish from the earth"
  quarter      | "be drawn and quartered"
  entomb       | "be sealed in a living tomb"
  divide       | "be divided against itself"
  give_away    | "be given to a stranger"
  scatter      | "be scattered to the four winds"
}

// Fate has to show a mishap's omens, at a step each, before the mishap itself can happen.
pub table Mishap        | subject: Figure | deed: Deed | room: Room | omens: Int | is_grim: Bool {
  heir_falls            | :heir           | :fall      | :hall      | 1          | true
  toast_falls           | :toast          | :fall      | :dining    | 1          | false
  uncle_sinks           | :uncle          | :sink      | :garden    | 1          | true
  duck_sinks            | :duck           | :sink      | :bathroom  | 1          | false
  biscuit_sinks         | :biscuit        | :sink      | :dining    | 1          | false
  dowager_beheaded      | :dowager        | :behead    | :landing   | 2          | true
  egg_topped            | :egg            | :behead    | :dining    | 1          | false
  rose_deadheaded       | :rose           | :behead    | :garden    | 0          | false
  lord_carried_out      | :lord           | :carry_out | :hall      | 2          | true
  cat_carried_out       | :cat            | :carry_out | :kitchen   | 1          | false
  goose_carried_out     | :goose          | :carry_out | :bathroom  | 1          | false
  lady_expires          | :lady           | :expire    | :garden    | 2          | true
  candle_expires        | :candle         | :expire    | :nursery   | 1          | false
  souffle_expires       | :souffle        | :expire    | :dining    | 0          | false
  concertina_expires    | :concertina     | :expire    | :attic     | 0          | false
  uncle_trampled        | :uncle          | :trample   | :garden    | 2          | true
  duck_trodden          | :duck           | :trample   | :nursery   | 1          | false
  biscuit_trodden       | :biscuit        | :trample   | :dining    | 1          | false
  uncle_cut             | :uncle          | :cut       | :bathroom  | 2          | true
  toast_cut             | :toast          | :cut       | :nursery   | 1          | false
  heir_snatched         | :heir           | :snatch    | :attic     | 2          | true
  sock_snatched         | :sock           | :snatch    | :garden    | 1          | false
  dowager_burns         | :dowager        | :burn      | :hall      | 2          | true
  lord_burns            | :lord           | :burn      | :attic     | 2          | true
  cat_burns             | :cat            | :burn      | :kitchen   | 2          | true
  goose_burns           | :goose          | :burn      | :kitchen   | 2          | true
  pudding_burns         | :pudding        | :burn      | :dining    | 1          | false
  house_collapses       | :cornerstone    | :collapse  | :garden    | 3          | true
  cards_fall_in_nursery | :cards          | :collapse  | :nursery   | 1          | false
  cards_fall_at_table   | :cards          | :collapse  | :dining    | 1          | false
  uncle_buried          | :uncle          | :bury      | :kitchen   | 2          | true
  duck_buried           | :duck           | :bury      | :garden    | 1          | false
  biscuit_buried        | :biscuit        | :bury      | :garden    | 1          | false
  uncle_ascends         | :uncle          | :ascend    | :bathroom  | 2          | true
  toast_raised          | :toast          | :ascend    | :dining    | 1          | false
  uncle_wrecked         | :uncle          | :wreck     | :garden    | 2          | true
  duck_wrecked          | :duck           | :wreck     | :dining    | 1          | false
  biscuit_wrecked       | :biscuit        | :wreck     | :kitchen   | 1          | false
  bishop_devoured       | :bishop         | :devour    | :garden    | 2          | true
  cheese_devoured       | :cheese         | :devour    | :kitchen   | 1          | false
  sock_devoured         | :sock           | :devour    | :attic     | 1          | false
  lord_cast_out         | :lord           | :cast_out  | :hall      | 2          | true
  cat_cast_out          | :cat            | :cast_out  | :kitchen   | 1          | false
  goose_cast_out        | :goose          | :cast_out  | :attic     | 1          | false
  heir_petrified        | :heir           | :petrify   | :garden    | 2          | true
  toast_plastered       | :toast          | :petrify   | :nursery   | 1          | false
  toast_staled          | :toast          | :petrify   | :dining    | 1          | false
  uncle_stuck           | :uncle          | :stick     | :attic     | 2          | true
  toast_stuck           | :toast          | :stick     | :kitchen   | 1          | false
  cousin_drained        | :cousin         | :drain     | :bathroom  | 2          | true
  teapot_drained        | :teapot         | :drain     | :dining    | 1          | false
  jelly_drained         | :jelly          | :drain     | :nursery   | 1          | false
  heir_vanishes         | :heir           | :vanish    | :attic     | 2          | true
  sock_vanishes         | :sock           | :vanish    | :bathroom  | 1          | false
  dowager_quartered     | :dowager        | :quarter   | :hall      | 2          | true
  cheese_quartered      | :cheese         | :quarter   | :dining    | 1          | false
  dowager_entombed      | :dowager        | :entomb    | :nursery   | 2          | true
  tortoise_entombed     | :tortoise       | :entomb    | :attic     | 1          | false
  pudding_entombed      | :pudding        | :entomb    | :kitchen   | 1          | false
  house_splits          | :cornerstone    | :divide    | :garden    | 3          | true
  cards_dealt           | :cards          | :divide    | :dining    | 1          | false
  cousin_given          | :cousin         | :give_away | :kitchen   | 2          | true
  teapot_given          | :teapot         | :give_away | :hall      | 1          | false
  jelly_given           | :jelly          | :give_away | :dining    | 1          | false
  heir_scattered        | :heir           | :scatter   | :attic     | 2          | true
  toast_scattered       | :toast          | :scatter   | :garden    | 1          | false
}

// Nothing that happens to one of the family is ever passed off as harmless.
claim every mishap: Mishap {
  if mishap.subject.kind == :family { mishap.is_grim }
}
