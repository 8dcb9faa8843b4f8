// The marks that the command's tests share.

// `with_tool` puts these in the file "in".
pub const marks = "Dogs subject chace\nchace verb\n<cats>&. object chace\n"

pub const dog = "Dogs subject bark\nbark. verb\n"
pub const sign = "(you) subject Sign\nSign verb\nthe article form\nform. object Sign\n"
pub const groceries = "We subject bought\nbought verb\neggs, object bought\nmilk, object bought\nand conjunction bread\nbread. object bought\n"

// "grandmother" needs 48 mm to be written.
pub const visit = "My adjective grandmother\ngrandmother subject visits\nvisits. verb\n"

// Its ending keeps a period on the diagram.
pub const sorry = "I subject ca\nca verb\nn't. adverb ca\nSorry. interjection\n"

// It's too wide for any sheet, and for a page unless it shrinks.
pub const homework = "My adjective daughter\ndaughter subject helps\nhelps verb\nme object helps\nwith preposition helps\nmy adjective homework\nhomework object with\nafter preposition helps\ndinner object after\nbecause subordinator wants\nshe subject wants\nwants adverb-clause helps\nto marker become\nbecome object-infinitive wants\na article teacher\nteacher. complement become\n"

// The sentences of the owner's lessons.
pub const daughter = "My adjective daughter\ndaughter subject reads\nreads verb\nme indirect-object reads\nstorys object reads\nat preposition reads\nnite. object at\n"
pub const bus = "I subject missed\nmissed verb\nthe article bus\nbus object missed\nbecuz subordinator was\nmy adjective son\nson subject was\nwas adverb-clause missed\nsick. complement was\n"
pub const wow = "Wow, interjection\nSam, address\ndid helper pass\nyou subject pass\npass verb\nthe article test\ntest? object pass\n"
pub const maria = "Maria subject work\nand conjunction I\nI subject work\nwork verb\nat preposition work\nthe article hospital\nhospital object at\nand conjunction take\ntake verb\nclasses object take\non preposition take\nMondays object on\nand conjunction Fridays\nFridays. object on\n"
pub const tired = "I subject m\n~m verb\ntired complement m\nbut conjunction quit\nI subject quit\ndo helper quit\n~nt adverb quit\nquit. verb\n"
pub const kitchen = "Reading subject-gerund helps\nnewspapers object Reading\nin preposition Reading\nmy adjective kitchen\nsunny adjective kitchen\nkitchen object in\nhelps verb\nto marker rest\nrest object-infinitive helps\nand conjunction nap\nnap. object-infinitive helps\n"
pub const tutor = "My adjective tutor\ntutor, subject made\nMrs. part Lee\nLee, appositive tutor\nmade verb\nme object made\nproud. object-complement made\n"

pub const press =
  "Press verb\n(you) subject Press\nthe article key\n# adjective key\nkey. object Press\n"

pub const woman = "I subject met\nmet verb\na article woman\nwoman object met\nwhose adjective son\nson subject teaches\nteaches adjective-clause woman\nmath. object teaches\n"
pub const porch = "There interjection\nis verb\na article dog\ndog subject is\nsleeping participle dog\non preposition sleeping\nthe article porch\nporch. object on\n"
pub const letters = "When subordinator came\nI subject came\nfirst adverb came\ncame adverb-clause could\nto preposition came\nthis adjective country\ncountry, object to\nI subject could\ncould verb\nnot adverb could\nread part could\nthe article letters\nletters object could\nthat object sent\nmy adjective teacher\ndaughters adjective teacher\nteacher subject sent\nsent adjective-clause letters\nhome adverb sent\nfrom preposition sent\nthe article school\nelementary adjective school\nschool. object from\n"

pub fn lesson_of(sentences: [Text]) -> Text { sentences.join("---\n") }
