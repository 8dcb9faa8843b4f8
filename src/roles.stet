// The roles that a tutor can give a word, and what each may belong to.

// The places on a line that a noun can fill.
pub type Slot = subject | object | complement | object_complement | indirect_object | appositive

// What fills a slot. A clause is marked on its verb.
pub type Form = word | clause | gerund | infinitive

pub type Role =
  | verb          // a main verb
  | interjection  // or the name of whoever is spoken to
  | noun(Slot, Form)
  | modifier
  | preposition
  | participle
  | infinitive  // one that describes something, where a noun's has a slot
  | adjective_clause
  | adverb_clause
  | marker  // an infinitive's "to"
  | conjunction  // joins its owner to the word before it that has the same role
  | subordinator  // begins a clause, as "that" does
  | part  // shares its owner's line, as half of a name does
  | helper  // a helping verb, which is like a part of its verb, or is shared by a fork's verbs

// A slot's name may have a form's after it, as in object-clause.
pub fn Role.named(name: Str) -> Role? {
  if other_role_named(name) is some(role) { return role }
  if slot_named(name) is some(slot) { return :noun(slot, :word) }

  (first, last) = name.cut_last('-')
  form = try Form.from_name(try last)
  if form is :word { none } else { :noun(try slot_named(first), form) }
}

table slot_named(name: Str) -> Slot? {
  "subject"           => :subject
  "object"            => :object
  "complement"        => :complement
  "object-complement" => :object_complement
  "appositive"        => :appositive
  "indirect-object"   => :indirect_object
  else                => none
}

table other_role_named(name: Str) -> Role? {
  "verb"                               => :verb
  "adjective" or "adverb" or "article" => :modifier
  "preposition"                        => :preposition
  "participle"                         => :participle
  "infinitive"                         => :infinitive
  "marker"                             => :marker
  "adjective-clause"                   => :adjective_clause
  "adverb-clause"                      => :adverb_clause
  "interjection" or "address"          => :interjection
  "conjunction"                        => :conjunction
  "subordinator"                       => :subordinator
  "part"                               => :part
  "helper"                             => :helper
  else                                 => none
}

pub fn Role.slot(self) -> Slot? {
  if self is :noun(slot, _) { slot } else { none }
}

// Whether a word in this role is the verb of a clause, and so goes with a subject.
pub fn Role.heads_clause(self) -> Bool {
  self is :verb | :noun(_, :clause) | :adjective_clause | :adverb_clause
}

fn Role.is_infinitive(self) -> Bool { self is :infinitive | :noun(_, :infinitive) }

// Whether a word in this role is some form of a verb, and so may have objects and complements.
fn Role.is_verb_form(self) -> Bool {
  @heads_clause() or @is_infinitive() or self is :participle | :noun(_, :gerund)
}

// Whether nothing can hang from a word in this role, or be joined to it.
fn Role.is_bare(self) -> Bool { self is :subordinator | :marker | :part | :helper }

pub fn Role.describes(self) -> Bool {
  self is :modifier | :preposition | :participle | :infinitive | :adjective_clause | :adverb_clause
}

pub fn Role.hangs(self) -> Bool { @describes() or @slot() is :indirect_object }

pub fn Role.needs_owner(self) -> Bool { self is not :verb | :interjection }

// What belongs to a conjunction is shared by all the words that it joins.
pub fn Role.can_belong_to(self, owner: Role) -> Bool {
  match self {
    :verb | :interjection => false
    :noun(:appositive, _) => owner is :noun(_, :word) | :interjection
    :noun(:subject, _) => owner.heads_clause()
    :noun(:object, _) => owner.is_verb_form() or owner is :conjunction | :preposition
    :noun(_, _) => owner.is_verb_form() or owner is :conjunction
    :modifier | :preposition | :participle | :infinitive | :adjective_clause | :adverb_clause =>
      not owner.is_bare()
    :marker => owner.is_infinitive()
    :conjunction => not owner.is_bare() and owner is not :conjunction
    :subordinator => owner.heads_clause() and owner is not :verb
    :part => owner is not :part | :helper
    :helper => owner.is_verb_form() or owner is :conjunction
  }
}

// Says in a tutor's words what `can_belong_to` allows.
pub fn Role.possible_owners(self) -> Str {
  match self {
    :verb | :interjection => "no other word"
    :noun(:appositive, _) => "the noun that it renames"
    :noun(:subject, _) => "the verb of a clause"
    :noun(:object, _) => "a verb or a preposition"
    :noun(_, _) => "a verb"
    :modifier | :preposition | :participle | :infinitive | :adjective_clause | :adverb_clause =>
      "the chief word of what it describes"
    :marker => "an infinitive"
    :conjunction => "the word after it that it joins on"
    :subordinator => "the verb of a clause other than the main one"
    :part => "the chief word on its line"
    :helper => "a verb or a conjunction that joins verbs"
  }
}
