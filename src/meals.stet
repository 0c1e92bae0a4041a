// Decides whose meal is whose. A dish with no name on it is only handed out when it can't matter
// who gets it.
import ./groups { Role }
import ./menu { Dish }
import ./statements { Statement }
import ./verdicts { Verdict }

// Guests who are `anonymous` can't be told apart from others in their role, like "two kids".
pub data Diner { role: Role, is_attending: Bool, is_anonymous: Bool }

pub data Order { dish: Dish, count: Int }

pub type Doubt =
  | two_dishes(Size)  // for the guest at this position
  | not_attending(Size)
  | too_many_meals

// `dishes` has an item for each diner. `unplaced` holds the orders that are for some of the diners
// who have none, without saying which.
pub data Plan { dishes: List<Dish?>, unplaced: List<Order> = [], doubts: List<Doubt> = [] }

pub fn assign(said: [Statement], diners: [Diner]) -> Plan {
  named = said.filter_map(statement => {
    if statement.choice is :reply(_) { none } else { (try statement.subject, statement.choice) }
  })

  settled = verdicts.settle(named, diners.size)
  var plan = Plan { dishes: diners.map(_ => none) }, open = List<Size>()
  for person, diner in diners {
    if settled[person] is some(verdict) and verdict.reach != :everyone {
      plan.give_own(person, diner, verdict)
    } else if diner.is_attending {
      open.push(person)
    }
  }

  // The counts in "2 fish, 1 beef, Ana beef" include Ana's, if there are too few seats otherwise.
  var pool = unnamed_orders(said)
  if total(pool) > open.size { pool = without(pool, plan.dishes) }
  if total(pool) > open.size {
    plan.doubts.push(:too_many_meals)
    return plan
  }

  plan.place(pool, open, diners)

  // The fish in "all fish, two kids' meals" is for whoever is left, once that's known.
  if plan.unplaced.is_empty() {
    for person in open {
      if plan.dishes[person] is none and settled[person] is some(verdict) {
        plan.give_own(person, diners[person], verdict)
      }
    }
  }

  plan
}

fn Plan.give_own(edit self, person: Size, diner: Diner, verdict: Verdict) {
  choice = verdict.choice else {
    @doubts.push(:two_dishes(person))
    return
  }

  :dish(dish) = choice else return
  if diner.is_attending {
    @dishes[person] = dish
  } else if verdict.reach == :named {
    @doubts.push(:not_attending(person))
  }
}

pub fn total(orders: [Order]) -> Int { orders.sum(order => order.count) }

// Returns one order for each dish. A dish with no count is one meal.
fn unnamed_orders(said: [Statement]) -> List<Order> {
  var orders = List<Order>()
  for statement in said {
    count = statement.count else 1
    :dish(dish) = statement.choice else continue
    if statement.subject is not none or count == 0 { continue }
    if edit orders.first_where(order => order.dish == dish) is some(order) {
      order.count += count
    } else {
      orders.push(Order { dish, count })
    }
  }

  orders
}

fn without(pool: [Order], given: [Dish?]) -> List<Order> {
  pool
    .map(order => Order { ..order, count: order.count - given.count(dish => dish == order.dish) })
    .filter(order => order.count > 0)
}

// Children's meals go to children, and the others go to adults first.
fn Plan.place(edit self, pool: [Order], open: [Size], diners: [Diner]) {
  small = pool.filter(order => order.dish.is_for_children)
  large = pool.filter(order => not order.dish.is_for_children)

  // A baby only gets a meal that nobody else is left for.
  weaned = open.filter(person => diners[person].role != :baby)
  feeds_baby = total(pool) > weaned.size
    or total(small) > weaned.count(person => diners[person].role == :child)
  eaters = if feeds_baby { copy open } else { weaned }
  if @share(pool, eaters, diners) { return }

  young = eaters.filter(person => diners[person].role.is_young)
  adults = eaters.filter(person => not diners[person].role.is_young)
  if total(small) > young.size {
    @unplaced.extend(pool)  // Some of those who were taken for adults must be children.
    return
  }

  is_small_placed = @share(small, young, diners)
  if not is_small_placed { @unplaced.extend(small) }

  left = eaters.filter(person => @dishes[person] is none)
  is_large_placed = if total(large) <= adults.size {
    @share(large, adults, diners)
  } else {
    is_small_placed and @share(large, left, diners)
  }

  if not is_large_placed { @unplaced.extend(large) }
}

// Hands out the orders if everyone gets the same dish, or if the people can't be told apart.
// Returns whether it did.
fn Plan.share(edit self, orders: [Order], people: [Size], diners: [Diner]) -> Bool {
  if total(orders) > people.size { return false }
  is_same_for_all = orders is [only] and only.count == people.size
  are_alike = people.all(
    person => diners[person].is_anonymous and diners[person].role == diners[people[0]].role
  )
  if not (orders.is_empty() or is_same_for_all or are_alike) { return false }

  var next = 0
  for order in orders {
    for person in people[next..next + order.count] { @dishes[person] = order.dish }
    next += order.count
  }

  true
}
