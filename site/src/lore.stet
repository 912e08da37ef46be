// What the household, the omens and the chronicler have to say.
import ./cast { Figure }
import ./marks { Mark, Week, Weekday }
import ./mishaps { Mishap }

// What a mishap comes to in plain words, after its subject's name.
pub table gist(mishap: Mishap) -> Str {
  :heir_falls            => "pitches down the great stairs"
  :toast_falls           => "slides off the table, butter side down"
  :uncle_sinks           => "goes down in the lily pond"
  :duck_sinks            => "is swamped in the bath"
  :biscuit_sinks         => "is dunked too long in the tea"
  :dowager_beheaded      => "stands under the ancestral axe"
  :egg_topped            => "is topped with a spoon"
  :rose_deadheaded       => "is deadheaded"
  :lord_carried_out      => "is fitted for a long box"
  :cat_carried_out       => "is hauled out of the cream jug"
  :goose_carried_out     => "is evicted from the bath"
  :lady_expires          => "takes a fatal chill"
  :candle_expires        => "is blown out"
  :souffle_expires       => "sighs and goes flat"
  :concertina_expires    => "is sat on"
  :uncle_trampled        => "meets a stampede of Welsh sheep"
  :duck_trodden          => "is stepped on, with a squeak"
  :biscuit_trodden       => "is ground into the carpet"
  :uncle_cut             => "is shaved by a barber with hiccups"
  :toast_cut             => "is cut into soldiers"
  :heir_snatched         => "is taken from the skylight by an eagle"
  :sock_snatched         => "is stolen by a magpie"
  :dowager_burns         => "leans over ninety birthday candles"
  :lord_burns            => "lights his pipe among the fireworks"
  :cat_burns             => "naps in the bread oven"
  :goose_burns           => "is mistaken for dinner"
  :pudding_burns         => "is lit with brandy"
  :house_collapses       => "gives way, and the house follows"
  :cards_fall_in_nursery => "is sneezed on"
  :cards_fall_at_table   => "is jogged by the gravy boat"
  :uncle_buried          => "finds the old well under the flagstones"
  :duck_buried           => "is planted with the tulips"
  :biscuit_buried        => "is put by for winter by a squirrel"
  :uncle_ascends         => "is in the bath when the boiler bursts"
  :toast_raised          => "is raised, to the family's health"
  :uncle_wrecked         => "sails the bath chair down the rockery"
  :duck_wrecked          => "is dropped in the ice bucket"
  :biscuit_wrecked       => "is tipped in with Cook's rock cakes"
  :bishop_devoured       => "offers the lion a cucumber sandwich"
  :cheese_devoured       => "is got at by the mice"
  :sock_devoured         => "is found by the moths"
  :lord_cast_out         => "mistakes the cellar door for the cloakroom"
  :cat_cast_out          => "is put out for the night"
  :goose_cast_out        => "is shut in the box room, to think about what it did"
  :heir_petrified        => "paddles in the cement for the new sundial"
  :toast_plastered       => "is cast in plaster of Paris"
  :toast_staled          => "goes as hard as yesterday's baguette"
  :uncle_stuck           => "goes aloft, and steps back into the roofers' tar"
  :toast_stuck           => "is spread with marmalade, right to the edge"
  :cousin_drained        => "tries leeches, for the complexion"
  :teapot_drained        => "is tipped up for one more cup"
  :jelly_drained         => "is drunk through a straw"
  :heir_vanishes         => "wins at hide-and-seek, in the old oak chest"
  :sock_vanishes         => "goes into the wash"
  :dowager_quartered     => "has her name drawn by a conjuror with two saws"
  :cheese_quartered      => "sits for a still life, and then for lunch"
  :dowager_entombed      => "lies down on the folding bed"
  :tortoise_entombed     => "is boxed up for the winter"
  :pudding_entombed      => "is put in a tin until Christmas"
  :house_splits          => "splits, and the west wing goes its own way"
  :cards_dealt           => "is dealt out for whist, on a Sunday"
  :cousin_given          => "is married by mistake to the man who came about the drains"
  :teapot_given          => "is won in the raffle by somebody's coachman"
  :jelly_given           => "is served to a guest whom nobody knows"
  :heir_scattered        => "looks down the cannon that's to fire the salute"
  :toast_scattered       => "is crumbled, and thrown for confetti"
}

pub table omens_of(mishap: Mishap) -> List<Str> {
  :heir_falls            => ["A stair rod works loose."]
  :toast_falls           => ["A plate is set a little too near the edge."]
  :uncle_sinks           => ["The punt begins to take water."]
  :duck_sinks            => ["Somebody leaves the hot tap running."]
  :biscuit_sinks         => ["The tea is poured, very hot."]
  :dowager_beheaded      => ["A nail shifts in the plaster.", "The axe tilts, thoughtfully."]
  :egg_topped            => ["A spoon is polished."]
  :lord_carried_out      => ["His Lordship's left arm tingles.", "The undertaker happens to be passing."]
  :cat_carried_out       => ["The cream is left uncovered."]
  :goose_carried_out     => ["The housemaid rolls up her sleeves."]
  :lady_expires          => ["It begins to rain, as it does in Wales.", "Her Ladyship gives a small cough."]
  :candle_expires        => ["A draft finds the keyhole."]
  :uncle_trampled        => ["A gate swings open.", "There is a distant, purposeful bleating."]
  :duck_trodden          => ["Heavy slippers approach."]
  :biscuit_trodden       => ["The butler takes one step backward."]
  :uncle_cut             => ["A razor is stropped.", "The barber gulps his ginger beer."]
  :toast_cut             => ["The butter knife is sent for."]
  :heir_snatched         => ["The skylight blows open.", "A wide shadow crosses the roof."]
  :sock_snatched         => ["One magpie lands, for sorrow."]
  :dowager_burns         => ["A very large cake is wheeled in.", "The ninetieth candle is lit."]
  :lord_burns            => ["A crate marked ROCKETS falls open.", "His Lordship pats his pockets for a match."]
  :cat_burns             => ["The oven door is left ajar.", "Cook goes for kindling."]
  :goose_burns           => ["Cook mislays her spectacles.", "Sage and onion are chopped."]
  :pudding_burns         => ["The brandy is warmed."]
  :house_collapses       => ["A crack appears.", "The mice leave, with luggage.", "The chimneys lean west."]
  :cards_fall_in_nursery => ["Somebody shakes out a dusty blanket."]
  :cards_fall_at_table   => ["Somebody asks for the gravy."]
  :uncle_buried          => ["A flagstone rings hollow.", "A flagstone rocks."]
  :duck_buried           => ["The gardener fetches his trowel."]
  :biscuit_buried        => ["A squirrel looks both ways."]
  :uncle_ascends         => ["The pipes begin to knock.", "A rivet pings across the room."]
  :toast_raised          => ["A glass is tapped with a fork."]
  :uncle_wrecked         => ["The wind freshens.", "The brake is found lying on the lawn."]
  :duck_wrecked          => ["Ice is sighted, off the sideboard."]
  :biscuit_wrecked       => ["The rock cakes are set out to harden."]
  :bishop_devoured       => ["There is a paw print in the begonias.", "The shrubbery licks its lips."]
  :cheese_devoured       => ["A whisker shows at the skirting board."]
  :sock_devoured         => ["The last mothball rolls away."]
  :lord_cast_out         => ["The cellar steps are taken away for repair.", "His Lordship thinks that he'll get his hat."]
  :cat_cast_out          => ["The milk bottles are rinsed."]
  :goose_cast_out        => ["The key of the box room turns up."]
  :heir_petrified        => ["The mason goes to his lunch.", "Somebody leaves out a bucket and spade."]
  :toast_plastered       => ["Edmund's modeling set is left open."]
  :toast_staled          => ["Nobody comes to clear the table."]
  :uncle_stuck           => ["The tar comes to the boil.", "A telescope is left temptingly by the skylight."]
  :toast_stuck           => ["The lid of the marmalade gives at last."]
  :cousin_drained        => ["The doctor leaves a jar.", "The leeches have had no breakfast."]
  :teapot_drained        => ["Somebody says that they could manage another."]
  :jelly_drained         => ["A straw is missed from the pantry."]
  :heir_vanishes         => ["Somebody begins counting to a hundred.", "A heavy lid creaks open."]
  :sock_vanishes         => ["The laundry basket yawns."]
  :dowager_quartered     => ["The conjuror asks for a volunteer.", "He is seen reading the instructions."]
  :cheese_quartered      => ["A pencil is sharpened, and then a knife."]
  :dowager_entombed      => ["A spring twangs in the wall.", "The Dowager thinks that she'll just rest her eyes."]
  :tortoise_entombed     => ["There is a nip in the air."]
  :pudding_entombed      => ["The good tin is got down."]
  :house_splits          => ["The bells begin, and the ground hums.", "Daylight shows between two bookcases.", "The mice, who had come back, leave again."]
  :cards_dealt           => ["Somebody is found to make a fourth."]
  :cousin_given          => ["A Frenchman calls about the drains.", "He is asked to hold the ring for a moment."]
  :teapot_given          => ["The tickets are shaken in a hat."]
  :jelly_given           => ["An extra chair is found."]
  :heir_scattered        => ["Uncle Horatio's cannon is run out.", "A fuse begins to fizz."]
  :toast_scattered       => ["It's found that nobody bought any rice."]
  else                   => []
}

// The chronicler's account of a harmless mishap. A grim one is only ever told in plain words.
pub table eulogy(mishap: Mishap) -> Str? {
  :toast_falls           => "Golden it was, and in the flower of its morning. It turned once in the air and met the carpet with its buttered face, and the carpet was never the same."
  :duck_sinks            => "The waters rose, and were soapy. The Admiral kept to the post, smiling as ever, until the flannel closed overhead."
  :biscuit_sinks         => "Twice the Admiral ventured into the scalding deep, and twice returned. Of the third voyage only half came home."
  :egg_topped            => "It had reigned four minutes, and was soft at heart. The blow was clean. There was salt, but no tears."
  :rose_deadheaded       => "It bowed its crown to the shears without a word, and was borne in state to the compost."
  :cat_carried_out       => "By the hind legs was the Master taken from the place of cream, and borne over the threshold, and the lamentation was heard in three parishes."
  :goose_carried_out     => "Four servants bore the Master out, feet foremost, and not one of the four was afterward unbitten."
  :candle_expires        => "Pale and slender, it wasted far from home. One thread of smoke went up to heaven, and the rest was wax."
  :souffle_expires       => "It rose too high, and in a strange land. With one long sigh it gave up the ghost, and was eaten anyway."
  :concertina_expires    => "White as a shroud and far from its people, it uttered one last chord, which was not a known chord."
  :duck_trodden          => "On the fields of France the Admiral went down beneath the heel of a giant, and the last word spoken was “eep.”"
  :biscuit_trodden       => "There is some corner of a foreign carpet that is for ever ginger."
  :toast_cut             => "Not content that it had fallen, they came at it with steel. But from its body sprang five soldiers, and the line held."
  :sock_snatched         => "It was the last of its line, and had outlived its only brother. Black wings bore it westward, and none has since been found to match it."
  :pudding_burns         => "Full of years and raisins, it was given to the blue fire. It did not cry out. Some had seconds."
  :cards_fall_in_nursery => "Four stories it stood, and held kings and queens. Then came a great wind out of a small nose, and not one card was left upon another."
  :cards_fall_at_table   => "Great was that House, and great the fall of it. Kings lay with knaves in the gravy, and none could tell them apart."
  :duck_buried           => "The Admiral was laid to rest six inches deep, with full honors and a little bone meal, and is expected up in April."
  :biscuit_buried        => "What remained of the Admiral was interred by night in an unmarked grave, which the squirrel has already forgotten."
  :toast_raised          => "And that which had fallen on the Monday was lifted up, cold, in pieces and somewhat furred with carpet. And all the people stood."
  :duck_wrecked          => "Ice was reported, but the Admiral would not alter course. It struck at six bells, and lay on its side among the lemon, and the band played on."
  :biscuit_wrecked       => "No chart showed them, for they had been baked only that morning. The Admiral struck, and broke in two, and the rock cakes were not so much as marked."
  :cheese_devoured       => "It was thrown to the beasts, and they were three, and blind. Being bitten, it turned the other rind. By morning it was holier than ever."
  :sock_devoured         => "They came on silent wings, and spared neither heel nor toe. It bore all meekly, and grew holier and holier, until there was very little else."
  :cat_cast_out          => "The door was shut upon the Master, and there was wailing and gnashing of teeth. And the door was opened again, and the Master did not wish to come in."
  :goose_cast_out        => "Into the pit of hatboxes was the Master cast, where no light is. And a great hissing went up for the space of an hour, and then it ate a hat."
  :toast_plastered       => "It went to Paris, as so many do, and got plastered. It stands there yet, white and noble, and is taken by visitors for a Rodin."
  :toast_staled          => "Long it stood upon the rack, in exile, and hardened its heart. A knife was broken on it at noon, and it has since been used to prop the door."
  :toast_stuck           => "It had fallen, and been raised up, and thought that the worst was past. Then came the thick-cut, out of Seville. And whatsoever it touched thereafter, it kept."
  :teapot_drained        => "Short she was, and stout, and warm of heart. She gave all that was in her. And they lifted her veil, and looked within, and asked if there was any more."
  :jelly_drained         => "She trembled, as brides will. Then came the reed, and a noise that shall not be written here, and there remained only a veil and a smell of raspberries."
  :sock_vanishes         => "Twelve went down into the waters, and eleven came up. It has gone where its brother went, and where that is, no laundress knows."
  :cheese_quartered      => "First it was drawn, and the likeness was not kind. Then it was quartered, and sent to the four corners of the table, as a warning to other cheeses."
  :tortoise_entombed     => "Like the kings of Egypt it was laid away, with straw, and a lettuce for the journey. And over it was written THIS WAY UP. It has not yet noticed."
  :pudding_entombed      => "The lid was pressed home on every side, and darkness covered the ancient of days. Weep not. It is not dead, but maturing, and shall come again with custard."
  :cards_dealt           => "North rose against East, and South against West, and queen was set upon queen. Thirteen battles were fought that Sabbath, and the House lost fourpence."
  :teapot_given          => "And it was asked, Who taketh this teapot? And one answered, Pink, forty-one. So she went out from her people under his arm, and is said to be happy in Shrewsbury."
  :jelly_given           => "The bride's side thought him the groom's, and the groom's the bride's. He took her for better or for worse, and with cream, and was never seen again."
  :toast_scattered       => "Twice it had fallen, and it had known the knife, and France. Now it went up in a golden cloud, and the four winds took it. And no crumb of it came down butter side first."
  else                   => none
}

// How a mark came to be true of someone who wasn't born to it.
pub table provenance(mark: Mark) -> Str {
  :golden       => "you had it toasted"
  :master       => "you signed over the deeds"
  :admiral      => "you gave it a commission"
  :crowned      => "you cut it a paper crown"
  :pale         => "you had it dusted white"
  :foreign      => "you ceded it to France"
  :fallen       => "it fell at breakfast"
  :departed     => "it was carried out feet first"
  :mourner      => "ever since the tragedy"
  :last_of_line => "you pegged it there"
  :eldest       => "you backdated it to 1750"
  :house        => "you had the name made over to it"
  :holy         => "you made holes in it"
  :bride        => "you had its banns read"
  else          => "you said so"
}

// Why a figure won't run an errand today.
pub table refusal(figure: Figure) -> Str {
  :lord     => "He is behind the newspaper, and is not taking instructions."
  :lady     => "She has one of her heads, and is not to be spoken to."
  :heir     => "He is hiding, and it would be unkind to notice."
  :uncle    => "He outranks you."
  :dowager  => "She has never been sent anywhere in her life."
  :ghost    => "He cannot hear you over the chains."
  :bishop   => "He answers to a higher authority."
  :cousin   => "It is her week, as she has mentioned."
  :cat      => "It is a cat."
  :tortoise => "It is already on its way somewhere, and has been since Easter."
  else      => "It will not be moved."
}

pub table heading(weekday: Weekday) -> Str {
  :monday           => "The Golden One"
  :tuesday          => "For Those in Peril"
  :wednesday        => "A Change of Management"
  :thursday         => "Some Corner of a Foreign Field"
  :friday           => "The Mourning After"
  :saturday         => "One Pudding, Two Dooms"
  :sunday           => "The Fall of the House of Thrupp"
  :second_monday    => "Not in Front of the Pudding"
  :second_tuesday   => "On the Rocks"
  :second_wednesday => "Holier Than Thou"
  :second_thursday  => "Plaster of Paris"
  :second_friday    => "Something Borrowed"
  :second_saturday  => "Age Before Beauty"
  :second_sunday    => "A Toast to the Bride"
}

pub table briefing(weekday: Weekday) -> Str {
  :monday           => "You are the steward of Nether Fretting. Fate doesn't care who the golden one is, so long as every word comes true. It could be little Edmund. It could be toast."
  :tuesday          => "Uncle Horatio has been eyeing the punt. Luckily, you keep the family seal, and the Navy never checks who is commissioned with it."
  :wednesday        => "Two prophecies came with the milk, and both name the master of the house. Nothing in the deeds says that there can be only one."
  :thursday         => "The Garden has always been in Wales, which has never mattered until now. You may cede one room to France, and it will have to do for both prophecies."
  :friday           => "The seal is away being cleaned. You will have to make do with what this week has already made of everyone."
  :saturday         => "There are two fires foretold, and a pudding only burns once. Remember, too, whom else you have made master of the house."
  :sunday           => "Fate has been reading the chronicle, and is not amused. Everything that you have done this week is about to be used in evidence."
  :second_monday    => "Fate has been taking notes. It is the same prophecy as last Monday's, but now the master must not see it, and you have been very free with that title."
  :second_tuesday   => "Uncle Horatio has rigged a sail on the bath chair. A master must see the wreck and the eldest must not, which is awkward for the pudding, since you made it both."
  :second_wednesday => "The Bishop has come for Cousin Maud's wedding, and a lion has left the circus at Ludlow. Luckily, fate was never taught to spell, and anything with enough holes in it is holy."
  :second_thursday  => "France is still where you left it, and has written to ask about the drains. Both of today's prophecies fit the toast, which is ten days old and had hoped to retire."
  :second_friday    => "Cousin Maud has arrived, and taken the Bathroom. The Bishop will read the banns for anything, but choose with care, for it will still be the bride on Sunday."
  :second_saturday  => "A conjuror has been hired for the wedding eve, and the folding bed aired. Both prophecies have the Dowager written all over them, and every paper crown that you ever cut is watching."
  :second_sunday    => "It is the wedding day, and fate has come without being asked. There is nothing left to bestow. You have two brides, three masters, more clergy than you need, and a piece of toast."
}

// Nanny's first hint, which gives the idea but not the moves.
pub table nudge(weekday: Weekday) -> Str {
  :monday           => "Toast the bread, dear, and get it to the Dining Room along with his Lordship."
  :tuesday          => "Anything that can sink will do for an admiral. Just see that Edmund is there to watch."
  :wednesday        => "An animal can be carried out feet first and be none the worse. And eggs and roses have heads."
  :thursday         => "See where your Admiral might be trodden on. Then find something pale that could expire in the same room."
  :friday           => "The toast has fallen, and your new master has departed. Whoever sees the knife will be in mourning after."
  :saturday         => "The pudding must be eldest and master both, with both witnesses in the room before it's lit. Don't let it get there too soon."
  :sunday           => "A house of cards is a house. Bury your Admiral, bring down the cards in France, and raise a toast."
  :second_monday    => "Count the top hats, dear. A master in the Dining Room holds up the toast, and a master in the Hall holds up Edmund."
  :second_tuesday   => "Get both masters well away from that rockery, dear. Then see where your own Admiral might run aground, and who there is too old to watch."
  :second_wednesday => "Put your own master out first, dear. Once you've made a thing holy it mustn't watch, and the mice and the moths will keep."
  :second_thursday  => "The toast must go to France, dear, and then to the Kitchen. Your Admiral is only in the way down there, and would be such company for Uncle Horatio."
  :second_friday    => "Start the sock on its way first, dear, and let fate get Maud out of the Bathroom. Then marry off something that can be poured, or taken through a straw."
  :second_saturday  => "Something old can be put away in a box, dear, so long as there's no crown in the room. And you can draw a cheese and quarter it, once it's royalty."
  :second_sunday    => "Give your own bride away, dear, and deal the cards while nobody holy is looking. The toast is for throwing, once the masters have gone indoors. And do keep Edmund from that cannon."
}

// What's said on the evening that a week is won.
pub table last_word(week: Week) -> Str {
  :first  => "Thirteen prophecies have come true to the letter, and the Thrupps have had a quiet week."
  :second => "Thirteen more have come true to the letter, and the Thrupps have had a lovely wedding."
}

test "there are words for every omen, and a eulogy for every harmless mishap" {
  for mishap in Mishap.all {
    expect omens_of(mishap).size == mishap.omens
    expect (eulogy(mishap) is none) == mishap.is_grim
  }
}
