// What a field can hold, and how that's written in the database and in JSON.
import json { Json }
import sql { Row }
import time { Date }
import uuid { Uuid }
import ./names

pub type Kind = text | number | date | choice | link
pub Kind is Json, Row

// Whether `contains` can test a field of this kind.
pub fn Kind.is_searchable(self) -> Bool { self is :text | :choice | :link }

pub const max_text_bytes = 1000

pub type Number = Decimal(6)

// A choice is held by its label, and a link by the id of the record that it points at.
pub type Value = text(Text) | number(Number) | date(Date) | choice(Text) | link(Uuid)

// The names of the records that some links point at.
pub type LinkNames = Map<Uuid, Text>

// Two values of one kind are equal just when this is, so a unique index on it finds duplicates.
pub fn Value.stored(self) -> Text {
  match self {
    :text(text) | :choice(text) => text
    :number(number) => number.text().without_trailing_zeros()
    :date(date) => "{date}"
    :link(id) => "{id}"
  }
}

// Reads a value as `stored` writes it. Nothing is rounded.
pub fn read(kind: Kind, text: Str) -> Value? {
  match kind {
    :text => if text.size <= max_text_bytes and names.is_storable(text) {
      :text(text)
    } else {
      none
    }
    :number => :number(try Number.read(text))
    :date => :date(try read_date(text))
    :choice => :choice(text)
    :link => :link(try Uuid.read(text))
  }
}

// Only years of four digits are allowed, since the database compares dates as text.
fn read_date(text: Str) -> Date? {
  date = try Date.read(text)
  if 1 <= date.year <= 9999 { date } else { none }
}

pub fn from_stored(kind: Kind, text: Str) -> Value {
  read(kind, text) else panic("a stored value fits its field's kind")
}

// The value as a person sees it, which for a link is the name of its record.
pub fn Value.words(self, link_names: LinkNames) -> Text {
  :link(id) = self else return @stored()
  link_names.get(id) else panic("the name of each link was loaded")
}

// A link is an object, so that a client which missed a conversion can't make one by accident. The
// caller still has to check that a choice or a linked record exists.
pub fn from_json(kind: Kind, sent: json.Tree) -> Value? {
  match kind {
    :text | :date | :choice => read(kind, try sent.as_text())
    :number => if sent is :number(number) { read(kind, number.source) } else { none }
    :link => read(kind, try (try sent.get("id")).as_text())
  }
}

pub table expected_json(kind: Kind) -> Literal {
  :text   => "must be text of up to 1,000 bytes that isn't blank and has no NUL"
  :number => "must be a number with up to 12 digits before its point and 6 after"
  :date   => "must be a date such as 2027-03-01"
  :choice => "must be the label of one of the field's choices"
  :link   => "must be an object with the id of a record that the field can link to"
}

pub fn Value.to_json(self, link_names: LinkNames) -> json.Tree {
  match self {
    :text(_) | :date(_) | :choice(_) => :text(@stored())
    :number(_) => :number(json.Number.of(@stored()) else panic("a decimal is a JSON number"))
    :link(_) => json.from_members([("id", :text(@stored())), ("name", :text(@words(link_names)))])
  }
}
