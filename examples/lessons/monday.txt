# Monday
My       adjective    son
son      subject      reads
reads.   verb
---
(you)    subject      Sign
Sign     verb
the      article      form
form.    object       Sign
---
Maria    subject      work
and      conjunction  I
I        subject      work
work     verb
at       preposition  work
the      article      hospital
hospital object       at
and      conjunction  take
take     verb
classes  object       take
on       preposition  take
Mondays. object       on
