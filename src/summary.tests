// Compares the whole report on everyone with the day-by-day model.
import ./drawn { draw }
import ./model {
  Person, Walk, World, date, last_day, model_amounts, model_walk, plain_lines, two_places,
}

fn model_changes(world: World, person: Person, walk: Walk) -> List<Text> {
  var lines = List<Text>()
  for scale in world.scales {
    day = scale.from
    if day < person.start or day > last_day or walk.reached.has(day) { continue }
    step = walk.reached.count(since => since < day)
    (was, now) = (world.rate_on(day - 1, person, step - 1), world.rate_on(day, person, step - 1))
    if was != now {
      lines.push("{person.name} {step} {two_places(was)} {two_places(now)} {date(day)}")
    }
  }

  lines
}

fn model_report(world: World) -> List<Text> {
  var steps: List<Text> = ["Steps reached by {date(last_day)}", "Apprentice Step Rate From"]
  var money: List<Text> = [
    "",
    "Back pay",
    "Apprentice Earned Wages paid Back pay issued Owed Overpaid Awaiting payroll",
  ]
  var changes = List<Text>(), totals = List.filled(6, 0)
  for person in world.people {
    walk = model_walk(world, person)
    for at, day in walk.reached {
      steps.push("{person.name} {at + 1} {two_places(world.rate_on(day, person, at))} {date(day)}")
    }

    changes.append(model_changes(world, person, walk))
    amounts = model_amounts(person, walk.wages)
    for at, amount in amounts { totals[at] += amount }
    money.push("{person.name} {amounts.map(n => two_places(n)).join(" ")}")
  }

  if not changes.is_empty() {
    steps.append(["", "Rate changes from new wage tables", "Apprentice Step Was Now From"])
  }

  steps + changes + money + ["Total {totals.map(n => two_places(n)).join(" ")}"]
}

test "corrected records give the report that the model gives for the true ones" (seed: u64) {
  drawn = draw(seed, is_dated: each(false, true))
  report = summary(drawn.program, drawn.everyone.apprentices.values(), drawn.today)
  expect plain_lines(report) == model_report(drawn.world)
}
