// Shops want 100 copies in each of four weeks, and the first three are in time.
fn wanting(warehouse: Copies, returns: [(Int, Int)] = [], surpluses: [Int] = []) -> Situation {
  Situation {
    warehouse,
    weeks: List.filled_by(4, week => {
      (returned, damaged) = returns.get(week) else (0, 0)
      Forecast { demand: 100, returns: returned, damaged }
    }),
    horizon: 3,
    surpluses: List.filled_by(surpluses.size, at => ShopCopies {
      shop_id: at,
      copies: surpluses[at],
    }),
    damage_rate: 0,
    carton_copies: 1,
  }
}

test "exactly enough stock needs no reprint" {
  expect advise(wanting(300)) == :wait(:enough_stock)
  expect advise(wanting(299)) == :reprint(101)
}

test "an empty warehouse waits for returns, unless some are damaged" {
  expect advise(wanting(0, [(0, 0), (0, 0), (300, 0)])) == :wait(:returns_will_refill)
  expect advise(wanting(0, [(0, 0), (0, 0), (300, 1)])) == :reprint(101)
}

test "returns that come too late don't prevent a reprint, but make it smaller" {
  expect advise(wanting(0, [(0, 0), (0, 0), (0, 0), (5000, 0)])) == :reprint(300)
}

fn ordered(week: Size) -> Situation {
  Situation { ..wanting(0), on_order: OnOrder { copies: 300, week } }
}

test "a reprint on order counts if it comes in time" {
  expect advise(ordered(2)) == :wait(:reprint_on_order)
  expect advise(ordered(3)) == :reprint(300)
}

test "the largest surpluses are asked for first, and only as far as they're needed" {
  expect advise(wanting(200, surpluses: [40, 70, 40, 0]))
    == :ask_shops([ShopCopies { shop_id: 1, copies: 70 }, ShopCopies { shop_id: 0, copies: 30 }])
  expect advise(wanting(200, surpluses: [40, 59, 0])) == :reprint(200)
}

test "asking allows for damage" {
  plenty = wanting(200, surpluses: [500])
  expect advise(Situation { ..plenty, damage_rate: 250_000 })
    == :ask_shops([ShopCopies { shop_id: 0, copies: 134 }])
  expect advise(Situation { ..plenty, damage_rate: everything }) == :reprint(200)
}

test "at most 25 shops are asked" {
  expect advise(wanting(275, surpluses: List.filled(99, 1))) is :ask_shops(_)
  expect advise(wanting(274, surpluses: List.filled(99, 1))) is :reprint(_)
}

test "shops are asked, once each, whenever they can cover the gap" (warehouse: u8, spare: [u8; 5]) {
  match advise(wanting(warehouse, surpluses: spare.map(copies => Int(copies)))) {
    :ask_shops(asks) => {
      expect Set.of(asks.map(ask => ask.shop_id)).size == asks.size
      expect asks.all(ask => ask.copies > 0)
    }
    :reprint(_) => expect spare.sum(copies => Int(copies)) + warehouse < 300
    :wait(_) => panic("the warehouse has under 300")
  }
}

// ## Cartons

fn advise_in(carton_copies: CartonCopies, situation: Situation) -> Advice {
  advise(Situation { ..situation, carton_copies })
}

test "a reprint is rounded up to whole cartons, and loose copies count as stock" {
  expect advise_in(24, wanting(280)) == :reprint(120)
  expect advise_in(24, wanting(279)) == :reprint(144)
  expect advise_in(1000, wanting(299)) == :reprint(1000)
  expect advise_in(1000, wanting(300)) == :wait(:enough_stock)
}

// Each ask is a shop's id and its copies.
fn asking(asks: [(Int, Size)]) -> Advice {
  :ask_shops(asks.map(((shop_id, copies)) => ShopCopies { shop_id, copies }))
}

test "a shop is asked only for the whole cartons that it can spare" {
  expect advise_in(24, wanting(240, surpluses: [72])) == asking([(0, 72)])
  expect advise_in(24, wanting(240, surpluses: [71, 24])) == asking([(0, 48), (1, 24)])
  expect advise_in(24, wanting(240, surpluses: [71, 23, 23])) == :reprint(168)
}

test "shops are in order of their spare copies, even if they have as many cartons" {
  expect advise_in(24, wanting(240, surpluses: [48, 50, 50])) == asking([(1, 48), (2, 24)])
}

test "damage is allowed for before an ask is rounded" {
  fragile = Situation { ..wanting(290, surpluses: [500]), damage_rate: 500_000 }
  expect advise_in(24, fragile) == asking([(0, 24)])
}

test "at most 25 shops are asked for cartons" {
  expect advise_in(4, wanting(200, surpluses: List.filled(99, 7)))
    == asking(List.filled_by(25, shop => (shop, 4)))
  expect advise_in(4, wanting(199, surpluses: List.filled(99, 7))) == :reprint(204)
}

// The rules for cartons, taken one carton at a time, for `wanting` with no returns.
fn plain_advice(warehouse: u8, spare: [Int], damage_rate: Share, carton: CartonCopies) -> Advice {
  gap = 300 - Int(warehouse)
  var left = copy spare, asked = Map<Int, Size>()
  shops = List.filled_by(spare.size, shop => shop).sorted_by(shop => -spare[shop])
  for shop in shops.first_items(25) {
    while left[shop] >= carton {
      left[shop] -= carton
      asked.get_or_insert(shop, 0) += carton
      if asked.values().sum() * (everything - damage_rate) >= gap * everything {
        return asking(asked.map((id, copies) => (id, copies)))
      }
    }
  }

  var printed = 0
  while warehouse + printed < 400 { printed += carton }
  :reprint(printed)
}

type Few = Int where 0 <= it <= 30

// Small surpluses make ties, and call for more than 25 shops.
test "the advice agrees with a plain model, with any carton" (
  warehouse: u8,
  large: [u8; 3],
  small: [Few; 30],
  damage_rate: Share,
  any_carton: CartonCopies,
) {
  for count in 0..=3 {
    spare = small.map(copies => Int(copies)) + large[..count].map(copies => Int(copies))
    situation = Situation { ..wanting(warehouse, surpluses: spare), damage_rate }
    for carton in [1, 2, 5, 12, 24, any_carton] {
      expect advise_in(carton, situation) == plain_advice(warehouse, spare, damage_rate, carton)
    }
  }
}
