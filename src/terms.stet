// What the founders supply: the company as it stands, and the round that's proposed.
import json { Json }
import ./amounts { Amount, Days, Discount, Places, Portion, Price, Shares, places_in }
import ./rules
import ./spelling { spelling_key }

pub type Name = Text where not it.is_blank(), "can't be blank"

// The three weighted averages differ only in which earlier shares they count.
pub type Protection =
  | unprotected
  | full_ratchet
  | narrow_based   // preferred shares, as converted
  | broad_based    // those, common shares and granted options
  | fully_diluted  // those, and the pool's available options

pub data PreferredClass {
  name: Name,
  issue_price: Price,
  conversion_price: Price? = none,  // It's the issue price unless an earlier event changed it.
  protection: Protection,
  floor_price: Price? = none,  // The protection takes the conversion price no lower than this.
  holders: Map<Name, Shares>,
}

pub data Pool {
  granted: Shares = 0,
  available: Shares = 0,
  target_percent: Portion = 0,  // The available options' part of all shares after the round.
}

pub data Investment { investor: Name, amount: Amount, exempt: Bool = false }

// A bridge note or a SAFE, which converts in the round.
pub data Convertible {
  holder: Name,
  amount: Amount,
  interest: Interest? = none,
  discount_percent: Discount = 0,
  cap: Amount? = none,  // A pre-money valuation.
  exempt: Bool = false,
}

// Simple interest, of `percent` for each 365 days.
pub data Interest { percent: Portion, days: Days }

pub data Terms {
  founders: List<Name>,
  common: Map<Name, Shares>,
  preferred: List<PreferredClass> = [],
  waivers: Map<Name, Portion> = Map(),  // By class, the percentage of its extra shares given up.
  pool: Pool = Pool {},
  pre_money: Amount,
  investments: List<Investment>,
  convertibles: List<Convertible> = [],
  price_places: Places = 8,
}

pub Terms is Json

// Terms that don't describe a round, as opposed to a round that can't be priced.
pub type Mistake =
  | no_founders
  | no_investments
  | no_whole_shares
  | repeated_class(Name)
  | unknown_founder(Name)
  | unknown_waiver(Name)
  | similar_names(Name, Name)
  // A protected class's conversion price has more than `price_places`.
  | needs_places(Name, Places)

Mistake is Shown {
  fn text(self) -> Text {
    match self {
      :no_founders => "no founder is named"
      :no_investments => "no investment is proposed"
      :no_whole_shares => "nobody holds a whole share before the round"
      :repeated_class(name) => "two classes are named \"{name}\""
      :unknown_founder(name) => "the founder \"{name}\" holds no shares"
      :unknown_waiver(name) => "there's a waiver for \"{name}\", which isn't a preferred class"
      :similar_names(a, b) => "\"{a}\" and \"{b}\" look like one holder, so spell them alike, "
        + "or tell them apart by a letter or a digit"
      :needs_places(name, places) => "the conversion price of \"{name}\" needs {places.with_noun("place")}, so raise price_places"
    }
  }
}

// Returns the conversion price before the round.
pub fn PreferredClass.current_price(self) -> Price { @conversion_price else @issue_price }

pub fn Terms.waived(self, class: PreferredClass) -> Portion { @waivers.get(class.name) else 0 }

// Whether the class's protection is in force, as it is even at its floor.
pub fn Terms.is_protected(self, class: PreferredClass) -> Bool {
  class.protection != :unprotected and @waived(class) < 100
}

// Fails with the first mistake that would make the answer meaningless or silently wrong.
pub fn Terms.check(self) fails Mistake {
  claim succeeds == rules.has_sound_names(self)
  claim if fails Mistake(found) { rules.has_mistake(self, found) }

  if @founders.is_empty() { fail :no_founders }
  if @investments.is_empty() { fail :no_investments }

  var classes = Set<Name>()
  for at, class in @preferred {
    invariant @preferred[..at].all_distinct(done => done.name)
    invariant every name: Name {
      classes.has(name) == @preferred[..at].any(done => done.name == name)
    }

    if not classes.add(class.name) { fail :repeated_class(class.name) }
  }

  for name, _ in @waivers {
    if not classes.has(name) { fail :unknown_waiver(name) }
  }

  @check_spellings()
  for founder in @founders {
    if not @holds_shares(founder) { fail :unknown_founder(founder) }
  }
}

// With fewer places than a protected class's price has, rounding could lower it far more than the
// round does. The class that needs most is named, so that one change mends them all.
pub fn Terms.check_places(self) fails Mistake {
  claim succeeds == rules.has_enough_places(self)
  claim if fails Mistake(found) { rules.has_mistake(self, found) }

  var needed = @price_places, finest: Name? = none
  for at, class in @preferred {
    invariant every done in @preferred[..at] {
      if rules.is_in_force(self, done) { rules.can_be_written(rules.old_price(done), needed) }
    }

    invariant if finest is some(name) {
      needed > @price_places and rules.needs_places(self, name, needed)
    } else {
      needed == @price_places
    }

    places = places_in(class.current_price())
    if @is_protected(class) and places > needed { (finest, needed) = (class.name, places) }
  }

  if finest is some(name) { fail :needs_places(name, needed) }
}

fn Terms.holds_shares(self, name: Name) -> Bool {
  is_holder(@common, name) or @preferred.any(class => is_holder(class.holders, name))
}

fn is_holder(holders: Map<Name, Shares>, name: Name) -> Bool {
  holders.get(name) is some(shares) and shares > 0
}

// A founder who's "Ann" in one class and "ann" in another would have part of their stake missed.
fn Terms.check_spellings(self) fails Mistake {
  claim succeeds == rules.are_spelled_alike(rules.holders_names(self))
  claim if fails Mistake(found) { rules.has_mistake(self, found) }

  names = @common.keys()
    + @preferred.flat_map(class => class.holders.keys())
    + @investments.map(investment => investment.investor)
    + @convertibles.map(note => note.holder)
  var spellings = Map<Text, Name>()
  for at, name in names {
    invariant every done in names[..at] { spellings.get(spelling_key(done)) == done }
    invariant every key, done in spellings { names.has(done) and spelling_key(done) == key }

    first = spellings.get_or_insert(spelling_key(name), name)
    if first != name { fail :similar_names(first, name) }
  }
}
