// The places of a school day, in order, and what a reader takes for granted about each.
import json { Json }
import ./words { Noun }

pub table Place | word: Str    | time: Str | title: Str {
  kitchen       | "kitchen"    | "7:30"    | "Breakfast"
  street        | "street"     | "8:20"    | "To school"
  classroom     | "classroom"  | "9:00"    | "Lesson"
  canteen       | "canteen"    | "12:15"   | "Lunch"
  playground    | "playground" | "13:00"   | "Playtime"
  bedroom       | "bedroom"    | "19:30"   | "Evening"
}

pub Place is Json

pub fn Place.next(self) -> Place { Place.all[(Int(self) + 1) % Place.all.size] }

// Whether the place has just one of these, so that it's "the" from the start.
pub table has_only_one(place: Place, noun: Noun) -> Bool {
  :kitchen or :classroom or :bedroom | :door         => true
  :kitchen or :classroom or :canteen | :clock        => true
  :classroom                         | :teacher      => true
  :canteen or :playground            | :head_teacher => true
  _                                  | _             => false
}

// Whether the place usually has some of these. A speaker may then treat one as known or as new,
// as in "open the window" and "open a window".
pub table usually_has(place: Place, noun: Noun) -> Bool {
  :kitchen or :classroom or :bedroom | :window                     => true
  :kitchen                           | :milk or :honey             => true
  :kitchen                           | :cup or :fork or :spoon     => true
  :street                            | :bus                        => true
  :canteen                           | :cook or :salt or :bread    => true
  :playground                        | :slide or :rubbish or :ball => true
  :bedroom                           | :lamp                       => true
  _                                  | _                           => false
}
