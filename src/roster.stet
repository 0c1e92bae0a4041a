// Gives a seat to each person in a cell of names, in order, and counts out the members of its
// groups.
import ./groups { Group, Role }
import ./guests { Doubt, Spouse }
import ./names { Written }
import ./segments { Link }
import ./words { Count }

// A person as the cell gives them. `family` is the surname of the family that they're listed under.
pub data Seat {
  written: Written?,
  role: Role,
  link: Link = :apart,
  is_in_group: Bool = false,
  family: Text = "",
  called: Spouse? = none,
}

// `group` is one whose members are being named, as after "kids:", and `named` counts them so far.
// `unsized` has the role of each group that has neither a count nor names. `family_end` is the
// number of seats that there will be when a counted family is full, once its members have gone on
// to another group. `next_called` is a word for someone who has yet to be seated.
pub type Roster {
  pub readonly seats: List<Seat> = [],
  pub readonly doubts: List<Doubt> = [],
  pub readonly group: Group? = none,
  named: Int = 0,
  unsized: List<Role> = [],
  family_end: Int? = none,
  next_called: Spouse? = none,
}

pub fn Roster.new() -> Roster { Roster {} }

pub fn Roster.doubt(edit self, doubt: Doubt) { @doubts.push_unique(doubt) }

// Closes the family or the group, unless what follows this link may be among its members.
pub fn Roster.pass_link(edit self, link: Link) {
  if link == :apart { @close_family() }
  if @named == 0 and link != :introduces { @close_group() }
}

// Seats everyone who is left at the end of the cell, and returns the seats and the doubts.
pub fn Roster.finish(take self, stated_size: Count?) -> (List<Seat>, List<Doubt>) {
  var last = self
  last.close_family()
  last.close_group()
  last.size_groups(stated_size)
  (take last.seats, take last.doubts)
}

fn Roster.add_seat(edit self, take seat: Seat) {
  @seats.push(Seat { ..seat, called: @next_called.take() })
}

// Calls the latest guest a husband or a wife, unless they've been called one already. The one in
// "+1 (her husband)" has no seat yet.
pub fn Roster.call_latest(edit self, spouse: Spouse) {
  if @group is not none and @named == 0 {
    @next_called = @next_called else spouse
  } else if edit @seats.last() is some(seat) {
    seat.called = seat.called else spouse
  }
}

// Takes the 4 in "The Nguyens (4)" as the current family's count, and returns whether it did.
pub fn Roster.count_family(edit self, count: Count) -> Bool {
  edit group = @group else return false
  if group.role != :relative or group.count is not none or count == 0 { return false }
  group.count = count
  true
}

pub fn Roster.add_name(edit self, written: Written, link: Link) {
  var seat = Seat { written, role: if written.has_title(:child) { :child } else { :adult }, link }
  if @group is some(group) {
    if group.role != :relative { seat.role = group.role }
    seat.family = group.surname
    seat.is_in_group = true
    if group.may_be_name { @doubt(:guessed_name(@seats.size)) }
    @named += 1
  } else if @seats.last() is some(last) and last.is_in_group {
    seat.link = :apart  // Leo isn't a Lee in "Sue Hill, her son Leo and Tom Lee".
  }

  // "Lady Friend" is likely a description, but "Julia Child" is a name.
  if not @seats.is_empty() and groups.nouns.get(written.words.last_items(1)) is not none {
    @doubt(:guessed_name(@seats.size))
  }

  @add_seat(seat)
  if @group?.count is some(count) and @named >= count { @close_group() }
}

// Seats someone whose name the couple is to confirm.
pub fn Roster.add_guess(edit self, written: Written, link: Link) {
  @doubts.push(:guessed_name(@seats.size))
  @add_name(written, link)
}

// The kids in "The Hill family of 4: Tom, Sue and 2 kids" are among the four.
pub fn Roster.open_group(edit self, group: Group, link: Link) {
  // "The Hill family: 2 kids" doesn't list all of the family, or say how many are left.
  leaves_out_adults = group.role.is_young and @named == 0 and @group?.count is none
  if group.role == :relative {
    @close_family()
  } else if @group?.role == :relative
      and group.role != :companion
      and link != :apart
      and not leaves_out_adults {
    @family_end = @group?.count.map(count => @seats.size - @named + count)
    @group = none
    @named = 0
  }

  @close_group()
  @group = group
}

// Seats the rest of a counted family whose members included another group. If that has no count, as
// in "family of 4: Tom and kids", they're its members.
fn Roster.close_family(edit self) {
  end = @family_end.take() else return
  var role = Role.relative
  if @group is some(group) and group.count is none and @named == 0 {
    role = group.role
    @group = none
  }

  @close_group()
  @add_unnamed(role, max(end - @seats.size, 0))
}

// Seats the members of the current group who weren't named.
pub fn Roster.close_group(edit self) {
  group = @group.take() else return
  if group.count is some(count) {
    @add_unnamed(group.role, max(count - @named, 0))
  } else if @named == 0 {
    @unsized.push(group.role)
  }

  @named = 0
}

fn Roster.add_unnamed(edit self, role: Role, count: Int) {
  for _ in 0..count { @add_seat(Seat { written: none, role }) }
}

// Gives a group with no count the seats that the stated size leaves, or else the fewest it can
// have.
fn Roster.size_groups(edit self, stated_size: Count?) {
  if @unsized is [role] and stated_size is some(size) and size > @seats.size {
    @add_unnamed(role, size - @seats.size)
    return
  }

  for role in copy @unsized {
    // "Ana and family" may be two people, but "and kids" is at least two more.
    @add_unnamed(role, if role == :relative and not @seats.is_empty() { 1 } else { 2 })
    @doubt(:group_size(role))
  }
}
