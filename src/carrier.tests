import ./fixtures { carrier_of, day }

fn verdict_on(number: Prefix) -> Verdict {
  carrier = carrier_of(
    customer: ["4,0.02,60/60,2027-01-01,", "449,blocked,,2027-01-01,"],
    routes: ["44,alpha > beta,2027-01-01", "448,blocked,2027-01-01", "45,beta,2027-01-01"],
    alpha: ["4,0.01,60/60,2027-01-01,", "447,0.30,60/60,2027-01-01,", "446,blocked,,2027-01-01,"],
    beta: ["445,0.03,1/1,2027-01-01,", "446,0.03,1/1,2027-01-01,"],
  )
  carrier.judge(number, day("2027-01-08"), Samples.standard())
}

fn losses_on(number: Prefix) -> List<(Text, Bool)> {
  :carried(losses) = verdict_on(number) else panic("the number is carried")
  losses.map(loss => (loss.supplier, loss.is_fallback))
}

test "each supplier on the route that carries the number is priced" {
  expect losses_on("441").is_empty()
  expect losses_on("447") == [("alpha", false)]
  expect losses_on("445") == [("beta", true)]
  expect losses_on("446") == [("beta", false)]
}

test "a number that isn't listed, or is blocked, isn't sold" {
  expect verdict_on(each("3", "449")) is :not_sold
}

test "a supplier's price is no route unless the routes send the call there" {
  expect verdict_on("41") is :no_route(NoRoute { route: none, .. })
  expect verdict_on(each("448", "45")) is :no_route(NoRoute { route: some(_), .. })
}
