import ./samples { acacia }

// Each species has a target of 600.
fn balance(id: Int, ready: Int, accepts: List<Int> = []) -> Balance {
  Balance { species: Species { ..acacia(), id, substitutes: accepts }, ready }
}

fn moves(balances: [Balance]) -> List<(Int, Int, Int)> {
  share_out(balances).map(it => (Int(it.giver), Int(it.taker), it.seedlings)).sorted()
}

test "only what's spare is given, and only to a species that accepts it" {
  expect moves([balance(0, 400, accepts: [1]), balance(1, 650), balance(2, 900)]) == [(1, 0, 50)]
}

test "a species with a choice leaves another its only substitute" {
  short = [balance(0, 500, accepts: [2, 3]), balance(1, 500, accepts: [2])]
  expect moves(short + [balance(2, 700), balance(3, 700)]) == [(2, 1, 100), (3, 0, 100)]
}

test "a substitute's own substitutes aren't accepted" {
  chain = [balance(0, 0, accepts: [1]), balance(1, 600, accepts: [2]), balance(2, 900)]
  expect moves(chain).is_empty()
}

test "a species that names itself, or one that has gone, gets nothing" {
  expect moves([balance(0, 0, accepts: [0, 7])]).is_empty() and moves([]).is_empty()
}
