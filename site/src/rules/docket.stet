// The story of the goat, in eleven cases. Each teaches one way to save water.
import ./cases { Case, Filing }
import ./facts { fact }

pub fn story_cases() -> List<Case> { filings.map(filing => filing.admit()) }

// As this is a constant, Lysias does his searching when the page is built.
const filings: List<Filing> = [
  Filing(
    "The Stolen Goat",
    "You may speak only until the pot runs dry, and every letter costs a drop. Retype your speech "
      + "to fit: cut the flourishes, and use briefer words.",
    [fact(:kleon, :steal, :goat), fact(:doris, :see, :kleon), fact(:goat, :bite, :kleon)],
    "Hear this! At dead of night, Kleon son of Kleonymos shamelessly made off with my beloved "
      + "nanny goat. Doris the cheesemonger caught sight of Kleon. My poor bleating quadruped, "
      + "quite rightly, sank teeth into him.",
    spare: 10,
  ),
  Filing(
    "The Crooked Sale",
    "Once you've named someone, “he”, “she” or “it” will do. Jurors take a pronoun to mean the "
      + "most recently named thing that fits.",
    [
      fact(:kleon, :sell, :goat, third: :doris),
      fact(:goat, :bite, :doris),
      fact(:doris, :see, :speaker),
      fact(:doris, :hit, :kleon),
    ],
    "In broad daylight, Kleon the tanner auctioned off my nanny goat to Doris the cheesemonger. "
      + "Naturally, my nanny goat sank teeth into Doris. Doris caught sight of your humble "
      + "petitioner. Thereupon Doris dealt a blow to Kleon.",
    spare: 8,
  ),
  Filing(
    "The Goat in the Jar",
    "A goat, a jar and a cheese are all “it”. Jurors never ask what would make sense, so watch "
      + "their thoughts.",
    [
      fact(:doris, :hide, :goat, third: :jar),
      fact(:goat, :smash, :jar),
      fact(:goat, :eat, :cheese),
      fact(:doris, :hit, :goat),
    ],
    "Believe it or not, Doris the cheesemonger secreted away my nanny goat in the enormous "
      + "amphora. My nanny goat promptly made smithereens of the amphora. My nanny goat greedily "
      + "devoured the wheel of cheese. Doris dealt a blow to my blameless goat.",
    spare: 6,
  ),
  Filing(
    "The Midnight Ride",
    "Join one person's deeds with “and”, or with a comma, which is free: “Kleon took the mule, "
      + "rode it.” That works even where “he” would go astray.",
    [
      fact(:kleon, :wake, :timon),
      fact(:kleon, :steal, :mule),
      fact(:kleon, :ride, :mule),
      fact(:kleon, :see, :goat),
      fact(:timon, :throw, :lyre, third: :kleon),
    ],
    "At dead of night, Kleon the tanner disturbed the sleep of old Timon. Kleon brazenly made "
      + "off with the beast of burden. Kleon climbed astride the beast of burden. Kleon caught "
      + "sight of my nanny goat. Timon the misanthrope hurled the priceless kithara at Kleon.",
    spare: 5,
  ),
  Filing(
    "The Temple Offering",
    "The jury doesn't mind what order things come in. Keep the facts about one thing together, "
      + "and use “a” for something new that isn't yours.",
    [
      fact(:doris, :give, :goat, third: :myrto),
      fact(:dog, :bite, :doris),
      fact(:myrto, :kiss, :goat),
      fact(:doris, :hit, :dog),
      fact(:goat, :bite, :myrto),
      fact(:dog, :see, :speaker),
    ],
    "Doris the cheesemonger handed over my goat to Myrto the priestess. The Molossian hound "
      + "nipped Doris. Myrto bestowed a kiss upon my nanny goat. Doris struck the wretched hound. "
      + "My goat, alas, sank teeth into Myrto. Finally the hound observed your humble petitioner.",
    spare: 6,
  ),
  Filing(
    "The Sacred Geese",
    "Some deeds can be told from the other side. If the geese chased Kleon, then “Kleon fled the "
      + "geese”. Look for ⇄ in the word list.",
    [
      fact(:myrto, :sell, :goat, third: :kleon),
      fact(:kleon, :wake, :geese),
      fact(:geese, :chase, :kleon),
      fact(:kleon, :ride, :goat),
      fact(:guards, :see, :kleon),
      fact(:guards, :chase, :kleon),
    ],
    "Myrto the priestess peddled my nanny goat to Kleon. Kleon, needless to say, awakened the "
      + "honking waterfowl. The waterfowl gave chase to Kleon. Kleon climbed astride my poor goat. "
      + "The Scythian archers caught sight of Kleon. The Scythian archers pursued Kleon.",
    spare: 5,
  ),
  Filing(
    "The Ruined Banquet",
    "Lysias never thought of lists, such as “broke the jar, the lyre and the cart” or “Kleon and "
      + "Timon chased it”. With those, you can beat him.",
    [
      fact(:kleon, :give, :goat, third: :timon),
      fact(:goat, :smash, :jar),
      fact(:goat, :smash, :lyre),
      fact(:goat, :smash, :cart),
      fact(:goat, :eat, :figs),
      fact(:timon, :kiss, :goat),
      fact(:myrto, :kiss, :goat),
    ],
    "Kleon presented my goat to Timon the misanthrope. My goat shattered the earthenware vessel. "
      + "My goat shattered the stringed instrument. Worse still, my goat shattered the wagon. My "
      + "goat made a meal of my dried fruits. Believe it or not, old Timon smooched my goat. "
      + "Myrto the priestess smooched my goat.",
    spare: 4,
  ),
  Filing(
    "The Goat Comes Home",
    "Eight facts, eight jurors, and hardly a drop to spare. Use everything that you know.",
    [
      fact(:kleon, :steal, :cloak),
      fact(:kleon, :hide, :goat, third: :cloak),
      fact(:goat, :eat, :cloak),
      fact(:guards, :see, :goat),
      fact(:guards, :chase, :kleon),
      fact(:kleon, :throw, :coins, third: :guards),
      fact(:guards, :give, :goat, third: :speaker),
      fact(:speaker, :kiss, :goat),
    ],
    "Kleon purloined my woollen garment. Kleon concealed my goat in my woollen garment. "
      + "Naturally, my goat devoured my woollen garment. The constables caught sight of my goat. "
      + "The constables gave chase to Kleon. Kleon catapulted the silver drachmas at the "
      + "constables. Finally the constables handed over my beloved goat to me. I bestowed a kiss "
      + "upon it.",
    spare: 5,
  ),
  Filing(
    "The Two Prowlers",
    "The goat is home, but not safe. A list such as “Kleon and Timon” names a group, and after "
      + "that “they” or “them” will do for all of it. Even Lysias has learned this.",
    [
      fact(:doris, :see, :kleon),
      fact(:doris, :see, :timon),
      fact(:kleon, :wake, :goat),
      fact(:timon, :wake, :goat),
      fact(:goat, :bite, :kleon),
      fact(:goat, :bite, :timon),
      fact(:dog, :chase, :kleon),
      fact(:dog, :chase, :timon),
    ],
    "At dead of night, Doris caught sight of Kleon the tanner. Doris observed old Timon. Kleon "
      + "disturbed the sleep of my goat. Timon awakened my poor goat. My goat, quite rightly, sank "
      + "teeth into Kleon. My goat nipped Timon. The Molossian hound gave chase to Kleon. The "
      + "hound pursued Timon.",
    spare: 5,
    version: "Doris saw Kleon and Timon. They fled a dog, woke my goat. It bit them.",
  ),
  Filing(
    "The Flying Cheese",
    "A group that has you in it, such as “Doris and I”, is “we” before the verb and “us” after it.",
    [
      fact(:doris, :kiss, :goat),
      fact(:speaker, :kiss, :goat),
      fact(:kleon, :steal, :goat),
      fact(:kleon, :ride, :goat),
      fact(:kleon, :throw, :cheese, third: :doris),
      fact(:kleon, :throw, :cheese, third: :speaker),
      fact(:doris, :eat, :cheese),
      fact(:speaker, :eat, :cheese),
    ],
    "Doris the cheesemonger bestowed a kiss upon my goat. I smooched my beloved goat. Believe it "
      + "or not, Kleon made off with my goat. Kleon climbed astride my goat. Kleon catapulted the "
      + "wheel of cheese at Doris. Kleon hurled the cheese at your humble petitioner. Doris "
      + "devoured the cheese. Naturally, I made a meal of the cheese.",
    spare: 5,
    version: "Doris and I kissed my goat. Kleon took it, rode it, threw a cheese at us. We ate it.",
  ),
  Filing(
    "The Hue and Cry",
    "Straight after a complete clause, “who” picks up the last person or animal, or a group of "
      + "them: “I woke the guards, who saw me.” It's a drop cheaper than “they”.",
    [
      fact(:kleon, :wake, :geese),
      fact(:geese, :wake, :doris),
      fact(:geese, :wake, :myrto),
      fact(:doris, :wake, :guards),
      fact(:myrto, :wake, :guards),
      fact(:guards, :hit, :kleon),
      fact(:guards, :give, :goat, third: :speaker),
      fact(:goat, :eat, :figs),
    ],
    "Kleon the tanner disturbed the sleep of the honking waterfowl. The waterfowl awakened Doris. "
      + "The waterfowl awakened Myrto the priestess. Doris promptly awakened the Scythian archers. "
      + "Myrto awakened the constables. The constables dealt a blow to Kleon. Finally the "
      + "constables handed over my goat to me. Needless to say, my goat devoured my dried fruits.",
    spare: 2,
    version: "Kleon woke the geese, who woke Doris and Myrto, who woke the guards, who hit him, "
      + "gave me my goat. It ate my figs.",
  ),
]
