// The jury's words as a dictionary would have them, in alphabetical order and each with what it
// means in English. The tests check the lexicon against this, so never make one from the other.
import ./facts { Deed, Thing }

pub const names: List<(Text, Thing)> = [
  ("amphora", :jar), ("beast of burden", :mule), ("bleating quadruped", :goat), ("cape", :cloak),
  ("cart", :cart), ("cheese", :cheese), ("cloak", :cloak), ("coins", :coins),
  ("constables", :guards), ("dog", :dog), ("Doris", :doris), ("Doris the cheesemonger", :doris),
  ("drachmas", :coins), ("dried fruits", :figs), ("earthenware vessel", :jar), ("figs", :figs),
  ("fruits of the orchard", :figs), ("geese", :geese), ("goat", :goat), ("guards", :guards),
  ("honking waterfowl", :geese), ("hound", :dog), ("I", :speaker), ("jar", :jar),
  ("kithara", :lyre), ("Kleon", :kleon), ("Kleon son of Kleonymos", :kleon),
  ("Kleon the tanner", :kleon), ("lyre", :lyre), ("me", :speaker), ("Molossian hound", :dog),
  ("mule", :mule), ("Myrto", :myrto), ("Myrto the priestess", :myrto), ("nanny goat", :goat),
  ("old Timon", :timon), ("pack animal", :mule), ("Scythian archers", :guards),
  ("silver drachmas", :coins), ("stringed instrument", :lyre), ("Timon", :timon),
  ("Timon the misanthrope", :timon), ("wagon", :cart), ("waterfowl", :geese),
  ("wheel of cheese", :cheese), ("wheeled conveyance", :cart), ("woollen garment", :cloak),
  ("your humble petitioner", :speaker),
]

// Whoever comes before one of these verbs does the deed.
pub const verbs: List<(Text, Deed)> = [
  ("ate", :eat), ("auctioned off", :sell), ("awakened", :wake), ("bestowed a kiss upon", :kiss),
  ("bit", :bite), ("broke", :smash), ("catapulted", :throw), ("caught sight of", :see),
  ("chased", :chase), ("climbed astride", :ride), ("concealed", :hide), ("dealt a blow to", :hit),
  ("devoured", :eat), ("disturbed the sleep of", :wake), ("gave", :give),
  ("gave chase to", :chase), ("handed over", :give), ("hid", :hide), ("hit", :hit),
  ("hurled", :throw), ("kissed", :kiss), ("made a meal of", :eat), ("made off with", :steal),
  ("made smithereens of", :smash), ("mounted", :ride), ("nipped", :bite), ("observed", :see),
  ("peddled", :sell), ("presented", :give), ("purloined", :steal), ("pursued", :chase),
  ("rode", :ride), ("sank teeth into", :bite), ("saw", :see), ("secreted away", :hide),
  ("shattered", :smash), ("smooched", :kiss), ("sold", :sell), ("stole", :steal),
  ("struck", :hit), ("threw", :throw), ("took", :steal), ("woke", :wake),
]

// Whoever comes before one of these is chased, ridden, sold to or given to.
pub const turned_verbs: List<(Text, Deed)> = [
  ("bore", :ride), ("bought", :sell), ("carried", :ride), ("fled", :chase), ("got", :give),
  ("purchased", :sell), ("ran from", :chase), ("received", :give), ("took flight from", :chase),
  ("transported", :ride),
]

// None of these names anything, or says whether something was done.
pub const empty_words: List<Text> = [
  "alas", "as is well known", "at dead of night", "believe it or not", "beloved", "blameless",
  "brazenly", "enormous", "finally", "furthermore", "greedily", "hear this", "in broad daylight",
  "indeed", "innocent", "meanwhile", "most", "naturally", "needless to say", "poor", "priceless",
  "promptly", "quite rightly", "shamelessly", "thereupon", "truly", "very", "wicked",
  "without shame", "worse still", "wretched",
]
