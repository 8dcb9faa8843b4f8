# Describing words and a phrase
The      article      dog
very     adverb       old
old      adjective    dog
dog      subject      chased
chased   verb
a        article      cat
cat      object       chased
into     preposition  chased
teh      article      gardin
gardin.  object       into
