// What a hedgehog can say to explain away a doubt, and what the hare makes of it.
import ./talk { Issue, Style }

pub data Excuse {
  // It has to fit any two answers that the doubt could be over, in either order, and take no side.
  line: Str,
  // What the hare says when he first hears it. He hasn't accepted it yet.
  retort: Str,
}

pub fn entry(issue: Issue, style: Style) -> Excuse {
  match (issue, style) {
    (:question(:surname), :grand) => Excuse {
      line: "One name could never carry me. I change them halfway, like horses.",
      retort: "And I suppose somebody rubs the old one down.",
    }
    (:question(:surname), :cosy) => Excuse {
      line: "One is my indoor name. I slip it on when my feet are up.",
      retort: "I have only the one, and it's 'Hare'.",
    }
    (:question(:surname), :gloomy) => Excuse {
      line: "I answer to anything. It's so seldom that anyone calls.",
      retort: "I shall try to shout more.",
    }

    (:question(:breakfast), :grand) => Excuse {
      line: "They reached my mouth together. The stewards are studying the photograph.",
      retort: "Even your breakfast gets a closer race than I do.",
    }
    (:question(:breakfast), :cosy) => Excuse {
      line: "I went back to bed after the first one, and started the day again.",
      retort: "You can DO that?",
    }
    (:question(:breakfast), :gloomy) => Excuse {
      line: "One of them didn't stay down, so I never know whether to count it.",
      retort: "I was happier with the contradiction.",
    }

    (:question(:birthplace), :grand) => Excuse {
      line: "I was born twice, by popular demand.",
      retort: "I should like to see the petition.",
    }
    (:question(:birthplace), :cosy) => Excuse {
      line: "Mother knitted me in one place and sewed me up in the other.",
      retort: "I thought I could see a seam.",
    }
    (:question(:birthplace), :gloomy) => Excuse {
      line: "It was a very long labour, and we kept being moved on.",
      retort: "With those spines, I'm surprised that it's over.",
    }

    (:question(:home), :grand) => Excuse {
      line: "One is my country seat. The other is merely where I sit.",
      retort: "I live in a dent. ONE dent.",
    }
    (:question(:home), :cosy) => Excuse {
      line: "I sleep stretched out. My nose is at one address and my feet are at the other.",
      retort: "Which end gets the post?",
    }
    (:question(:home), :gloomy) => Excuse {
      line: "I was evicted while you were running.",
      retort: "I was gone for forty seconds.",
    }

    (:question(:secret), :grand) => Excuse {
      line: "One of them is a decoy. I put it about for spies.",
      retort: "Which one? I've been PRACTISING.",
    }
    (:question(:secret), :cosy) => Excuse {
      line: "It's all one recipe. You fold one into the other and leave it somewhere warm.",
      retort: "For how long? No. I am not writing this down.",
    }
    (:question(:secret), :gloomy) => Excuse {
      line: "Once I'd told you, it wasn't a secret, so I had to get another.",
      retort: "And now I've spoilt that one too.",
    }

    (:question(:coach), :grand) => Excuse {
      line: "I had one for each pair of legs. The back pair were the more gifted.",
      retort: "Mine all have to share.",
    }
    (:question(:coach), :cosy) => Excuse {
      line: "It was the same coach, in a different cardigan.",
      retort: "That must be a remarkable cardigan.",
    }
    (:question(:coach), :gloomy) => Excuse {
      line: "Each of them insists that it was the other.",
      retort: "Yes, I should want it kept quiet too.",
    }

    (:question(:fear), :grand) => Excuse {
      line: "I keep two. No single fear would dare to take me on alone.",
      retort: "I'm frightened of everything, and I don't brag.",
    }
    (:question(:fear), :cosy) => Excuse {
      line: "They take it in turns, so that each gets a lie-in.",
      retort: "Mine work nights.",
    }
    (:question(:fear), :gloomy) => Excuse {
      line: "It was the worst when I said it. Things have gone downhill since.",
      retort: "It's a flat field.",
    }

    (:question(:job), :grand) => Excuse {
      line: "One is my profession. I do the other so that the public can see me.",
      retort: "The public has seen plenty.",
    }
    (:question(:job), :cosy) => Excuse {
      line: "It's all the same job. It just depends which hat I've got on.",
      retort: "How do you ever get a hat OFF?",
    }
    (:question(:job), :gloomy) => Excuse {
      line: "I was let go between the two questions.",
      retort: "I hope it was nothing I said.",
    }

    (:question(:age), :grand) => Excuse {
      line: "At my speed, time passes differently. There have been lectures on it.",
      retort: "It is certainly dragging at mine.",
    }
    (:question(:age), :cosy) => Excuse {
      line: "I don't count the birthdays I slept through, unless there's a present in it.",
      retort: "You are not getting a present.",
    }
    (:question(:age), :gloomy) => Excuse {
      line: "One is my age. The other is what the vet guessed.",
      retort: "Did he count the rings?",
    }

    (:question(:prize), :grand) => Excuse {
      line: "I shall spend all of it twice. We call that finance.",
      retort: "Is that legal? It sounds horribly legal.",
    }
    (:question(:prize), :cosy) => Excuse {
      line: "I'll tie a bit of wool to the coin, so that it can come home and go again.",
      retort: "It's MY coin. It's in my SOCK.",
    }
    (:question(:prize), :gloomy) => Excuse {
      line: "It hardly matters which. The bailiff is waiting behind that hedge.",
      retort: "I wondered who that was with the wheelbarrow.",
    }

    (:question(:best_day), :grand) => Excuse {
      line: "It was all the same day. I had done both by eleven.",
      retort: "I daren't ask about the afternoon.",
    }
    (:question(:best_day), :cosy) => Excuse {
      line: "It's whichever one I'm remembering. That way neither feels left out.",
      retort: "I don't suppose today is in the running.",
    }
    (:question(:best_day), :gloomy) => Excuse {
      line: "There have only been the two. I alternate them, so they don't wear out.",
      retort: "You may borrow one of mine. It isn't this one.",
    }

    (:question(:treasure), :grand) => Excuse {
      line: "One is a replica of the other, to baffle thieves.",
      retort: "But they look nothing alike. Oh, that IS clever.",
    }
    (:question(:treasure), :cosy) => Excuse {
      line: "I love them both the same. I only name one when the other is asleep.",
      retort: "Should I be whispering?",
    }
    (:question(:treasure), :gloomy) => Excuse {
      line: "I lost the first just after I told you. That's what comes of mentioning things.",
      retort: "Don't look at me. I haven't any pockets.",
    }

    (:question(:legs), :grand) => Excuse {
      line: "Each bend has its own history. There's a guided tour on Thursdays.",
      retort: "Is there a tea room at the knee?",
    }
    (:question(:legs), :cosy) => Excuse {
      line: "One story is for the left legs and one is for the right. They like one each.",
      retort: "And they very nearly meet in the middle.",
    }
    (:question(:legs), :gloomy) => Excuse {
      line: "I had only just had them straightened after the first time.",
      retort: "Oh, bad luck.",
    }

    (:question(:book), :grand) => Excuse {
      line: "I had the two bound as one, in gold. The plot is considered very daring.",
      retort: "I shall wait for the play.",
    }
    (:question(:book), :cosy) => Excuse {
      line: "One is my favourite to sleep on, and the other is my favourite to sleep under.",
      retort: "So you're a bookmark.",
    }
    (:question(:book), :gloomy) => Excuse {
      line: "They got damp and stuck together. It's all one book now.",
      retort: "Does it end happily? No. Silly question.",
    }

    (:question(:holiday), :grand) => Excuse {
      line: "I hadn't time for both, so my butler took one of them for me.",
      retort: "Did you enjoy it? Did he say?",
    }
    (:question(:holiday), :cosy) => Excuse {
      line: "I needed a little holiday in the middle, to get over the holiday.",
      retort: "I shall need one to get over this.",
    }
    (:question(:holiday), :gloomy) => Excuse {
      line: "One of them is what it said in the brochure.",
      retort: "I daren't ask which.",
    }

    (:question(:spines), :grand) => Excuse {
      line: "One of those figures is before tax.",
      retort: "They tax THOSE? Who collects?",
    }
    (:question(:spines), :cosy) => Excuse {
      line: "I lend them out for knitting, and they come back when they come back.",
      retort: "So that's what is in my scarf.",
    }
    (:question(:spines), :gloomy) => Excuse {
      line: "They come and go. When they come, it's point first.",
      retort: "I shall stand a little further off.",
    }

    (:question(:midnight), :grand) => Excuse {
      line: "I left one on the first stroke and reached the other by the twelfth. You've seen me run.",
      retort: "That's just it. I never have.",
    }
    (:question(:midnight), :cosy) => Excuse {
      line: "The clocks went back, so there was a midnight left over. I don't like waste.",
      retort: "Nobody told me. Have I been early all day?",
    }
    (:question(:midnight), :gloomy) => Excuse {
      line: "I was at one and wishing I was at the other. I forget which way round.",
      retort: "I feel much the same about this field.",
    }

    (:question(:friend), :grand) => Excuse {
      line: "It's an elected post. There was a recount while you were away.",
      retort: "Was I on the ballot? No, don't tell me.",
    }
    (:question(:friend), :cosy) => Excuse {
      line: "One is my best friend and one is my very best friend. Please don't tell them.",
      retort: "I shouldn't know how to begin.",
    }
    (:question(:friend), :gloomy) => Excuse {
      line: "I always put down two, in the hope that one will accept.",
      retort: "Oh, don't. I am trying to dislike you.",
    }

    (:question(:motto), :grand) => Excuse {
      line: "Our coat of arms is reversible.",
      retort: "Mine hasn't even got sleeves.",
    }
    (:question(:motto), :cosy) => Excuse {
      line: "Granny is still embroidering it, and she keeps unpicking.",
      retort: "Tell her that mine is 'Explain Yourself'.",
    }
    (:question(:motto), :gloomy) => Excuse {
      line: "It's always the last words of the latest of us to go. There has been news.",
      retort: "Since I ASKED? My condolences.",
    }

    (:question(:first_word), :grand) => Excuse {
      line: "One was for the family. The other was a statement to the press.",
      retort: "Did you take questions?",
    }
    (:question(:first_word), :cosy) => Excuse {
      line: "I said it with my mouth full, and opinion is still divided.",
      retort: "They don't sound remotely alike. What were you EATING?",
    }
    (:question(:first_word), :gloomy) => Excuse {
      line: "Nobody came, so a year later I started again.",
      retort: "And did they come then? No. Don't.",
    }

    (:matter(:swimming), :grand) => Excuse {
      line: "It isn't swimming when I do it. The water carries me, when it remembers its place.",
      retort: "It has only ever spat me out.",
    }
    (:matter(:swimming), :cosy) => Excuse {
      line: "It all depends on my armbands, and they're usually in the wash.",
      retort: "Armbands. With those spines.",
    }
    (:matter(:swimming), :gloomy) => Excuse {
      line: "I sink. But on a good day I sink forwards.",
      retort: "That is more or less how I run.",
    }

    (:matter(:reading), :grand) => Excuse {
      line: "I don't stoop to the letters. I tell a book what it says, and it agrees.",
      retort: "And I've been letting mine dictate to me.",
    }
    (:matter(:reading), :cosy) => Excuse {
      line: "I hold the book and make the noises. Nobody has ever checked.",
      retort: "Is it at least the right way up?",
    }
    (:matter(:reading), :gloomy) => Excuse {
      line: "It comes and goes. It comes back whenever there's bad news.",
      retort: "Then I shall put my opinion of you in writing.",
    }

    (:matter(:marriage), :grand) => Excuse {
      line: "She married me. I never married her back.",
      retort: "Has anybody told her?",
    }
    (:matter(:marriage), :cosy) => Excuse {
      line: "We keep meaning to get up for the wedding, but it's so warm in bed.",
      retort: "Set an alarm. I shall buy a hat.",
    }
    (:matter(:marriage), :gloomy) => Excuse {
      line: "We hibernated through the service, and nobody will tell us how it ended.",
      retort: "Has neither of you checked for a ring?",
    }

    (:matter(:family), :grand) => Excuse {
      line: "There are others, but I'm the only one that Mother counts.",
      retort: "I was one of forty. We were counted by weight.",
    }
    (:matter(:family), :cosy) => Excuse {
      line: "I looked so lonely as an only child that the rest of the litter adopted me.",
      retort: "The rest of the... no. It's sweet. Leave it.",
    }
    (:matter(:family), :gloomy) => Excuse {
      line: "We are all only children. It's that sort of family.",
      retort: "Christmas must be very quiet.",
    }

    (:matter(:travel), :grand) => Excuse {
      line: "Wherever I stand becomes England. It's a great trial to the mapmakers.",
      retort: "So if you moved your foot, I could have a holiday.",
    }
    (:matter(:travel), :cosy) => Excuse {
      line: "I kept one foot in the picnic hamper the whole time, so it doesn't count.",
      retort: "Had you anything to declare, besides crumbs?",
    }
    (:matter(:travel), :gloomy) => Excuse {
      line: "My body went. I have never been able to get away myself.",
      retort: "Did it send you a card?",
    }
  }
}
