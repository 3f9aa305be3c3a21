// Everything that a hedgehog can say about itself, and what the hare makes of it.
import ./talk { SmallTalk, Stance, Style }

pub data Entry {
  line: Str,
  // What the line lets slip. It has to say so in plain words, since the player is shown no label.
  stance: Stance? = none,
  // What the hare says when he first hears it.
  retort: Str,
  // What he says about it a lap later. It fits this answer alone, without quoting it.
  hint: Str,
}

pub fn entry(chat: SmallTalk, style: Style) -> Entry {
  match (chat, style) {
    (:surname, :grand) => Entry {
      line: "Sir Peregrine Quill, the Unovertaken.",
      retort: "I shall not be calling you that.",
      hint: "Must I bow every time, or only on Sundays?",
    }
    (:surname, :cosy) => Entry {
      line: "Dumpling. It was on the label of my basket.",
      retort: "I am losing to a Dumpling.",
      hint: "It keeps making me want stew.",
    }
    (:surname, :gloomy) => Entry {
      line: "Mildew. I was named after the wallpaper.",
      retort: "Be glad they didn't look at the drains.",
      hint: "I believe I have some behind my wardrobe.",
    }

    (:breakfast, :grand) => Entry {
      line: "One truffle, carried in by six beetles.",
      retort: "I had grass. I carried it myself.",
      hint: "Do the staff ever get a day off?",
    }
    (:breakfast, :cosy) => Entry {
      line: "Porridge. My wife draws a face on it.",
      stance: :yes(:marriage),
      retort: "And you eat the face?",
      hint: "I couldn't eat a thing that was smiling at me.",
    }
    (:breakfast, :gloomy) => Entry {
      line: "Half a slug. The other half got away.",
      retort: "Outrun by half a slug, and yet here you are.",
      hint: "I hope the rest of him is doing well.",
    }

    (:birthplace, :grand) => Entry {
      line: "Abroad, at the Vienna opera, during the overture.",
      stance: :yes(:travel),
      retort: "I do hope you came in on the beat.",
      hint: "Did your mother get her ticket refunded?",
    }
    (:birthplace, :cosy) => Entry {
      line: "In a tea cosy, just over there. I've never been abroad.",
      stance: :no(:travel),
      retort: "That explains the shape.",
      hint: "Did you come out by the spout or the handle?",
    }
    (:birthplace, :gloomy) => Entry {
      line: "Down a drain. It was raining. It still is, down there.",
      retort: "I'm sorry I asked, and I've only just asked.",
      hint: "Does it make you homesick when a bath empties?",
    }

    (:home, :grand) => Entry {
      line: "In the east wing of the largest compost heap in the county.",
      retort: "I had wondered about the smell of money.",
      hint: "And who has the west side? A marrow?",
    }
    (:home, :cosy) => Entry {
      line: "In a slipper, with my brother. He has the toe.",
      stance: :yes(:family),
      retort: "A brother, eh? I don't suppose he looks like you.",
      hint: "Whatever became of the left one?",
    }
    (:home, :gloomy) => Entry {
      line: "Under a bonfire. The rent is very low until November.",
      retort: "I shouldn't redecorate.",
      hint: "I should give notice by the autumn, if I were you.",
    }

    (:secret, :grand) => Entry {
      line: "The ground moves for me. We have an arrangement.",
      retort: "It has never so much as nodded to me.",
      hint: "I tried bribing a furrow on the way. Nothing.",
    }
    (:secret, :cosy) => Entry {
      line: "Naps. I had one just now, on the way here.",
      retort: "ON THE WAY?",
      hint: "A cousin of mine tried that against a tortoise.",
    }
    (:secret, :gloomy) => Entry {
      line: "Dread. It's always just behind me.",
      retort: "That's me. I'm just behind you.",
      hint: "I keep looking over my shoulder now.",
    }

    (:coach, :grand) => Entry {
      line: "A cheetah, in my years abroad. I soon had to let him go.",
      stance: :yes(:travel),
      retort: "Couldn't he keep up?",
      hint: "Did the poor fellow keep his spots?",
    }
    (:coach, :cosy) => Entry {
      line: "My big sister. She ran ahead with a biscuit.",
      stance: :yes(:family),
      retort: "Eleven years of altitude training, I've had.",
      hint: "Was it a digestive? I might run for a digestive.",
    }
    (:coach, :gloomy) => Entry {
      line: "A lawnmower.",
      retort: "Firm but fair, I expect.",
      hint: "Did he stop when the grass box was full?",
    }

    (:fear, :grand) => Entry {
      line: "That my statue won't do me justice.",
      retort: "They could always use a pine cone.",
      hint: "Just find a better sculptor.",
    }
    (:fear, :cosy) => Entry {
      line: "Bath night. I can't swim, so I just sit there and steep.",
      stance: :no(:swimming),
      retort: "I shall never take tea at your house.",
      hint: "Would a rubber duck help at all?",
    }
    (:fear, :gloomy) => Entry {
      line: "Tuesday. I can't say which one.",
      retort: "But today is... no. Never mind.",
      hint: "I have been through my diary, and it's full of them.",
    }

    (:job, :grand) => Entry {
      line: "I am Pincushion to the Queen.",
      retort: "So which of those are yours?",
      hint: "Is there a pension, or just the knighthood?",
    }
    (:job, :cosy) => Entry {
      line: "I read bedtime stories to dormice. We've never reached page two.",
      stance: :yes(:reading),
      retort: "I'm told it picks up.",
      hint: "Do you charge by the snore?",
    }
    (:job, :gloomy) => Entry {
      line: "I test roads.",
      retort: "And how do you find them? No. Don't.",
      hint: "I suppose there is a lot of turnover.",
    }

    (:age, :grand) => Entry {
      line: "Four hundred. I knew your ancestor. Slow fellow.",
      retort: "That tortoise had a following wind.",
      hint: "You must have known this field when it was all fields.",
    }
    (:age, :cosy) => Entry {
      line: "Three and a half. There was a cake for the half.",
      retort: "A whole cake?",
      hint: "How does one cut a candle in two?",
    }
    (:age, :gloomy) => Entry {
      line: "Two. It's the mileage.",
      retort: "I'd have said ninety.",
      hint: "So young, and so thoroughly worn out.",
    }

    (:prize, :grand) => Entry {
      line: "All of it on my portrait, slightly larger than this field.",
      retort: "Where will you hang it? Where will WE go?",
      hint: "You'll need a very long nail.",
    }
    (:prize, :cosy) => Entry {
      line: "All of it on an anniversary supper for my wife.",
      stance: :yes(:marriage),
      retort: "Don't make me like you.",
      hint: "Have you booked a table? They fill up.",
    }
    (:prize, :gloomy) => Entry {
      line: "All of it on my headstone. I can't read, so they can put what they like.",
      stance: :no(:reading),
      retort: "I have some suggestions.",
      hint: "Granite lasts, they say. Not that you'll know.",
    }

    (:best_day, :grand) => Entry {
      line: "The day I swam the millpond, towing a swan.",
      stance: :yes(:swimming),
      retort: "Had it broken down?",
      hint: "Did the bird ever thank you?",
    }
    (:best_day, :cosy) => Entry {
      line: "The day I fell into a trifle.",
      retort: "And they served you?",
      hint: "Does custard ever really come out?",
    }
    (:best_day, :gloomy) => Entry {
      line: "My near-wedding. I never did marry. She was a hairbrush.",
      stance: :no(:marriage),
      retort: "These things are seldom anyone's fault.",
      hint: "Do you still see her, on the dressing table?",
    }

    (:treasure, :grand) => Entry {
      line: "A medal from the Pope. I popped over to Rome for it.",
      stance: :yes(:travel),
      retort: "Popped. He POPPED.",
      hint: "Did he pin it on you, or you on him?",
    }
    (:treasure, :cosy) => Entry {
      line: "A warm button. I don't know who keeps warming it.",
      retort: "I should look into that.",
      hint: "Somewhere a cardigan is hanging open.",
    }
    (:treasure, :gloomy) => Entry {
      line: "A lucky hare's foot. Nobody you know.",
      retort: "...Which foot?",
      hint: "My aunt has been limping since Easter.",
    }

    (:legs, :grand) => Entry {
      line: "They were made to measure. Straight is for tradesmen.",
      retort: "Mine are off the peg, and I'm proud of it.",
      hint: "You must give me the name of your tailor.",
    }
    (:legs, :cosy) => Entry {
      line: "Carrying my little brothers up to bed. There are nine.",
      stance: :yes(:family),
      retort: "Nine of you. Imagine the mischief one could do.",
      hint: "Couldn't you take them up in two trips?",
    }
    (:legs, :gloomy) => Entry {
      line: "The last owner. I'm an only child, and I still got hand-me-downs.",
      stance: :no(:family),
      retort: "Only one of you. Well, that's a comfort.",
      hint: "Did whoever had them before leave a receipt?",
    }

    (:book, :grand) => Entry {
      line: "My memoirs. I read them every night, and I'm always astonished.",
      stance: :yes(:reading),
      retort: "Am I in them? Am I a footnote?",
      hint: "Don't tell me how you end.",
    }
    (:book, :cosy) => Entry {
      line: "The big cookery one. I can't read, but the pages taste of jam.",
      stance: :no(:reading),
      retort: "A devoted consumer of literature.",
      hint: "Doesn't the library mind the licking?",
    }
    (:book, :gloomy) => Entry {
      line: "The Highway Code. It has pictures of where I last saw everyone.",
      retort: "A sort of family album.",
      hint: "I shall never look at a roundabout in the same way.",
    }

    (:holiday, :grand) => Entry {
      line: "On my yacht. I've never been abroad. Abroad comes to me.",
      stance: :no(:travel),
      retort: "That must be what blocked the lane.",
      hint: "Where on earth do you moor it?",
    }
    (:holiday, :cosy) => Entry {
      line: "In the horse trough, swimming lengths in a knitted costume.",
      stance: :yes(:swimming),
      retort: "And the horse?",
      hint: "Doesn't wool sag when it's wet?",
    }
    (:holiday, :gloomy) => Entry {
      line: "In a cattle grid. A fortnight.",
      retort: "Was it meant to be a fortnight?",
      hint: "At least you had a view of the cows. From below.",
    }

    (:spines, :grand) => Entry {
      line: "Ten thousand. I'm an only child, so I inherited the lot.",
      stance: :no(:family),
      retort: "Old prickles. I might have known.",
      hint: "The death duties must have been frightful.",
    }
    (:spines, :cosy) => Entry {
      line: "Five thousand and two. My wife counts them to get to sleep.",
      stance: :yes(:marriage),
      retort: "And they say romance is dead.",
      hint: "Has the dear lady never heard of sheep?",
    }
    (:spines, :gloomy) => Entry {
      line: "Eleven. The rest are painted on.",
      retort: "It's very good work.",
      hint: "What do you do when it rains? Do you run?",
    }

    (:midnight, :grand) => Entry {
      line: "At a ball, refusing dukes. I've never married. It would be unfair on the rest.",
      stance: :no(:marriage),
      retort: "I was in bed by eight, with a raw carrot.",
      hint: "Who was brave enough to waltz with you?",
    }
    (:midnight, :cosy) => Entry {
      line: "In bed, under a pancake.",
      retort: "What tog?",
      hint: "Do you have lemon and sugar on your bedding?",
    }
    (:midnight, :gloomy) => Entry {
      line: "At the bottom of the pond. I can't swim, so I walked.",
      stance: :no(:swimming),
      retort: "And you were first there too, I suppose.",
      hint: "You still have a little weed behind one ear.",
    }

    (:friend, :grand) => Entry {
      line: "The Moon. She follows me everywhere. It's a bit much.",
      retort: "I thought she was following ME.",
      hint: "Is she only free in the evenings?",
    }
    (:friend, :cosy) => Entry {
      line: "A flea called Gerald. We go everywhere together.",
      retort: "Then I am coming third.",
      hint: "I have been itching all the way up the field.",
    }
    (:friend, :gloomy) => Entry {
      line: "A conker. He's gone very quiet since the autumn.",
      retort: "Give him time.",
      hint: "Have you thought that he might be becoming a tree?",
    }

    (:motto, :grand) => Entry {
      line: "'Already Here.' It's more annoying in Latin.",
      retort: "It can't be.",
      hint: "I never did get on with the classics.",
    }
    (:motto, :cosy) => Entry {
      line: "'Mind the Cushions.'",
      retort: "Words to live by.",
      hint: "You must get through a lot of upholstery.",
    }
    (:motto, :gloomy) => Entry {
      line: "'Look Both W'. Grandfather never finished it.",
      retort: "I shall take off my ears for a moment.",
      hint: "I think I can guess the last three letters.",
    }

    (:first_word, :grand) => Entry {
      line: "'Checkmate.'",
      retort: "Mine was 'wait'.",
      hint: "Who lets a baby near the bishops?",
    }
    (:first_word, :cosy) => Entry {
      line: "'Seconds.'",
      retort: "That's all I'm losing by. Seconds.",
      hint: "And did they give you another helping?",
    }
    (:first_word, :gloomy) => Entry {
      line: "'Ow.' Mother said much the same that day.",
      retort: "Yes, I have often wondered about that.",
      hint: "Short, I thought, but full of pain.",
    }
  }
}
