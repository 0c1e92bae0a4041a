// Decides whose meal is whose. A dish with no name on it is only handed out when it can't matter
// who gets it.
import ./groups { Role }
import ./menu { Dish }
import ./statements { Statement }
import ./verdicts { Verdict }
import ./vocabulary { Choice }

// Guests who are `anonymous` can't be told apart from others in their role, like "two kids".
pub data Diner { role: Role, is_attending: Bool, is_anonymous: Bool }

pub data Order { dish: Dish, count: Int }

pub type Doubt =
  | two_dishes(Size)  // for the guest at this position
  | not_attending(Size)
  | too_many_meals

// `dishes` has an item for each diner. `unplaced` holds the orders that are for some of the diners
// who have none, without saying which.
pub data Plan { dishes: List<Dish?>, unplaced: List<Order> = [], doubts: List<Doubt> = [] }

pub spec fn is_ordered_unnamed(said: [Statement], dish: Dish) -> Bool {
  any statement in said {
    statement.choice == :dish(dish) and statement.subject is none and statement.count != 0
  }
}

pub spec fn is_ordered_for(said: [Statement], dish: Dish, person: Int) -> Bool {
  is_ordered_unnamed(said, dish) or any statement in said {
    statement.choice == :dish(dish) and statement.is_about(person)
  }
}

pub spec fn is_own_choice(said: [Statement], dish: Dish, person: Int) -> Bool {
  (any statement in said { statement.names(person) and statement.choice == :dish(dish) })
    and every statement in said {
      if statement.names(person) {
        statement.choice == :dish(dish) or statement.choice is :reply(_)
      }
    }
}

pub fn assign(said: [Statement], diners: [Diner]) -> Plan {
  // Nobody is served a dish unless they're attending, and it was ordered for them or with no name.
  claim result.dishes.size == diners.size
  claim every person, given in result.dishes {
    if given is some(dish) {
      diners[person].is_attending and is_ordered_for(said, dish, person)
    }
  }

  // Someone attending who is named for one dish, and for no other, gets it.
  claim every person, diner in diners {
    every dish: Dish {
      if diner.is_attending and is_own_choice(said, dish, person) { result.dishes[person] == dish }
    }
  }

  // The kitchen isn't told of a dish that wasn't ordered.
  claim every order in result.unplaced { is_ordered_unnamed(said, order.dish) }

  settled = named_choices(said, diners.size)
  var plan = Plan { dishes: diners.map(_ => none) }, open = List<Size>()
  for person, diner in diners {
    invariant every waiting in open {
      waiting < person and diners[waiting].is_attending and settled[waiting]?.reach != :named
    }

    if settled[person] is some(verdict) and verdict.reach != :everyone {
      plan.give_own(person, diner, verdict)
    } else if diner.is_attending {
      open.push(person)
    }
  }

  // The counts in "2 fish, 1 beef, Ana beef" include Ana's, if there are too few seats otherwise.
  var pool = unnamed_orders(said)
  if total(pool) > open.size { pool = without(pool, plan.dishes) }
  if total(pool) > open.size {
    plan.doubts.push(:too_many_meals)
    return plan
  }

  plan.place(pool, open, diners)

  // The fish in "all fish, two kids' meals" is for whoever is left, once that's known.
  if plan.unplaced.is_empty() {
    for person in open {
      if plan.dishes[person] is none and settled[person] is some(verdict) {
        plan.give_own(person, diners[person], verdict)
      }
    }
  }

  plan
}

// Settles what the orders with a name on them say of each person.
fn named_choices(said: [Statement], party_size: Size) -> List<Verdict<Choice>?> {
  claim result.size == party_size
  claim every person, verdict in result {
    if verdict?.choice is some(:dish(dish)) { is_ordered_for(said, dish, person) }
  }

  claim every person, verdict in result {
    every dish: Dish {
      if is_own_choice(said, dish, person) {
        verdict is some(found) and found.reach == :named and found.choice == :dish(dish)
      }
    }
  }

  named = said.filter_map(statement => {
    if statement.choice is :reply(_) { none } else { (try statement.subject, statement.choice) }
  })

  verdicts.settle(named, party_size)
}

fn Plan.give_own(edit self, person: Size, diner: Diner, verdict: Verdict<Choice>) {
  choice = verdict.choice else {
    @doubts.push(:two_dishes(person))
    return
  }

  :dish(dish) = choice else return
  if diner.is_attending {
    @dishes[person] = dish
  } else if verdict.reach == :named {
    @doubts.push(:not_attending(person))
  }
}

pub fn total(orders: [Order]) -> Int { orders.sum(order => order.count) }

// Returns one order for each dish. A dish with no count is one meal.
fn unnamed_orders(said: [Statement]) -> List<Order> {
  claim every order in result { is_ordered_unnamed(said, order.dish) }

  var orders = List<Order>()
  for statement in said {
    count = statement.count else 1
    :dish(dish) = statement.choice else continue
    if statement.subject is not none or count == 0 { continue }
    if edit orders.first_where(order => order.dish == dish) is some(order) {
      order.count += count
    } else {
      orders.push(Order { dish, count })
    }
  }

  orders
}

fn without(pool: [Order], given: [Dish?]) -> List<Order> {
  claim every order in result { has_dish(pool, order.dish) }

  pool
    .map(order => Order { ..order, count: order.count - given.count(dish => dish == order.dish) })
    .filter(order => order.count > 0)
}

spec fn has_dish(orders: [Order], dish: Dish) -> Bool {
  any order in orders { order.dish == dish }
}

// Whether all that changed is that some of the people got dishes from the orders.
spec fn hands_out(before: [Dish?], after: [Dish?], orders: [Order], people: [Size]) -> Bool {
  after.size == before.size and every at, given in after {
    given == before[at]
      or (given is some(dish) and has_dish(orders, dish) and any person in people { person == at })
  }
}

// Children's meals go to children, and the others go to adults first.
fn Plan.place(edit self, pool: [Order], open: [Size], diners: [Diner]) {
  claim hands_out(old @dishes, @dishes, pool, open)
  claim every order in @unplaced { (old @unplaced).has(order) or has_dish(pool, order.dish) }

  small = pool.filter(order => order.dish.is_for_children)
  large = pool.filter(order => not order.dish.is_for_children)

  // A baby only gets a meal that nobody else is left for.
  weaned = open.filter(person => diners[person].role != :baby)
  feeds_baby = total(pool) > weaned.size
    or total(small) > weaned.count(person => diners[person].role == :child)
  eaters = if feeds_baby { copy open } else { weaned }
  if @share(pool, eaters, diners) { return }

  young = eaters.filter(person => diners[person].role.is_young)
  adults = eaters.filter(person => not diners[person].role.is_young)
  if total(small) > young.size {
    @unplaced.extend(pool)  // Some of those who were taken for adults must be children.
    return
  }

  is_small_placed = @share(small, young, diners)
  if not is_small_placed { @unplaced.extend(small) }

  left = eaters.filter(person => @dishes[person] is none)
  is_large_placed = if total(large) <= adults.size {
    @share(large, adults, diners)
  } else {
    is_small_placed and @share(large, left, diners)
  }

  if not is_large_placed { @unplaced.extend(large) }
}

// Hands out the orders if everyone gets the same dish, or if the people can't be told apart.
// Returns whether it did.
fn Plan.share(edit self, orders: [Order], people: [Size], diners: [Diner]) -> Bool {
  claim hands_out(old @dishes, @dishes, orders, people)

  if total(orders) > people.size { return false }
  is_same_for_all = orders is [only] and only.count == people.size
  are_alike = people.all(
    person => diners[person].is_anonymous and diners[person].role == diners[people[0]].role
  )
  if not (orders.is_empty() or is_same_for_all or are_alike) { return false }

  var next = 0
  for order in orders {
    for person in people[next..next + order.count] { @dishes[person] = order.dish }
    next += order.count
  }

  true
}
