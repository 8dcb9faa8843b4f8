// The roles that a tutor can give a word, and what each may belong to.

// The places on a line that a noun can fill.
pub type Slot = subject | object | complement | object_complement | indirect_object

pub type Role =
  | verb  // a main verb
  | noun(Slot)
  | modifier
  | preposition
  | conjunction  // joins its owner to the word before it that has the same role
  | part         // shares its owner's line, as a helping verb or half of a name does

pub table Role.named(name: Str) -> Role? {
  "verb"                               => :verb
  "subject"                            => :noun(:subject)
  "object"                             => :noun(:object)
  "complement"                         => :noun(:complement)
  "object-complement"                  => :noun(:object_complement)
  "indirect-object"                    => :noun(:indirect_object)
  "adjective" or "adverb" or "article" => :modifier
  "preposition"                        => :preposition
  "conjunction"                        => :conjunction
  "part" or "helper"                   => :part
  else                                 => none
}

pub fn Role.needs_owner(self) -> Bool { self is not :verb }

// What belongs to a conjunction is shared by all the words that it joins.
pub fn Role.can_belong_to(self, owner: Role) -> Bool {
  match self {
    :verb => false
    :noun(:subject) => owner is :verb
    :noun(:object) => owner is :verb | :conjunction | :preposition
    :noun(_) => owner is :verb | :conjunction
    :modifier | :preposition | :part => owner is not :part
    :conjunction => owner is not :part | :conjunction
  }
}

// Says in a tutor's words what `can_belong_to` allows.
pub fn Role.possible_owners(self) -> Str {
  match self {
    :verb => "no other word"
    :noun(:object) => "a verb or a preposition"
    :noun(_) => "a verb"
    :modifier | :preposition => "the chief word of what it describes"
    :conjunction => "the word after it that it joins on"
    :part => "the chief word on its line"
  }
}
