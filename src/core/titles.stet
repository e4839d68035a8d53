// What the catalog says about a title.
import json { Json }

// A name that's safe in a path and has one spelling, so that limits can compare it exactly.
pub type Slug = Text
  where 1 <= it.size <= 64 and it.bytes.all(b => b is 'a'..='z' | '0'..='9' | '-'),
    "must be 1 to 64 lower-case letters, digits or hyphens"

pub type Name = Text where not it.is_blank() and it.size <= 400, "must be 1 to 400 bytes, not blank"

pub data Topic is Json { name: Name }

// How hard a title is to read, on the operator's own scale. Higher is harder.
pub type Level = Int where 0 <= it <= 10_000

pub type Topics = List<Slug> where it.size <= 200, "must have at most 200 topics"

pub data Title is Json { name: Name, level: Level, topics: Topics }

pub type PageNumber = Int where it >= 0
