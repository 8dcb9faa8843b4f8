# Raised and hanging clauses
My       adjective         son
son      subject           knows
knows    verb
that     subordinator      want
I        subject           want
want     object-clause     knows
to       marker            read
read     object-infinitive want
the      article           letters
letters  object            read
wich     object            sends
he       subject           sends
sends.   adjective-clause  letters
