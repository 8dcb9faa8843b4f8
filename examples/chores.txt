# An implied subject, and two verbs that share an object
(you)    subject      wash
Please   adverb       and
wash     verb
and      conjunction  dry
dry      verb
the      article      dishes
dishes.  object       and
