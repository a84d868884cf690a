import bytes { Anywhere, Bytes }
import context_counts { Counts, Pruned, UnwritableSymbol }
import ./helpers { sessions }
import ./model { Screen }

data Command is Bytes { name: Text, flags: u8, folder: Text? }

fn holding<Symbol: Key + Owned + Copy>(sequence: [Symbol]) -> Counts<Symbol> {
  var counts = Counts<Symbol>.new(2)
  counts.add(sequence)
  counts
}

fn expect_loads<Symbol: Key + Owned + Copy + Bytes<Anywhere>>(sequence: [Symbol]) {
  counts = holding(sequence)
  expect Counts<Symbol>.from_bytes(counts.to_bytes()) == counts
  small = counts.pruned_by(9, _ => 0)
  expect Pruned<Symbol>.from_bytes(small.to_bytes()) == small
}

test "text loads" (sequence: List<Text>) { expect_loads(sequence) }
test "integers load" (sequence: List<Int>) { expect_loads(sequence) }
test "bytes load" (sequence: List<u8>) { expect_loads(sequence) }
test "records load" (sequence: List<Command>) { expect_loads(sequence) }

type Digit = Int where 0 <= it <= 9

test "symbols that can't be read as the type are damaged" {
  expect Counts<Int>.from_bytes(sessions().to_bytes()) fails :damaged
  expect Pruned<Screen>.from_bytes(sessions().pruned(5).to_bytes()) fails :damaged
  expect Counts<Digit>.from_bytes(holding([9]).to_bytes()).symbol_count() == 1
  expect Counts<Digit>.from_bytes(holding([9, 10]).to_bytes()) fails :damaged
}

type Token = word(Text) | group(List<Token>)
Token is Bytes

test "a symbol that nests too deeply to load isn't saved" {
  var token = Token.word("a")
  for _ in 0..100 { token = :group([token]) }
  expect_loads([token, :word("b")])

  for _ in 0..200 { token = :group([token]) }
  expect holding([token]).to_bytes() fails UnwritableSymbol {}
  expect holding([token]).pruned_by(1, _ => 0).to_bytes() fails UnwritableSymbol {}
}

data Visit { page: Text, user: Int = 0 }
Visit is Bytes { skip user }

test "a symbol that would load as a different one isn't saved" {
  expect_loads([Visit { page: "home" }])
  counts = holding([Visit { page: "home", user: 1 }])
  expect counts.to_bytes() fails UnwritableSymbol {}
  expect counts.pruned_by(1, _ => 0).to_bytes() fails UnwritableSymbol {}
}

expect "{UnwritableSymbol {}}" == "can't save a symbol that wouldn't load again as an equal one"

data LaterCommand is Bytes { name: Text, flags: u8, folder: Text?, retries: Int = 0 }

test "saved symbols still load once their record has gained a field" {
  counts = holding([Command { name: "ls", flags: 1, folder: none }])
  later = holding([LaterCommand { name: "ls", flags: 1, folder: none }])
  expect Counts<LaterCommand>.from_bytes(counts.to_bytes()) == later
  expect Pruned<LaterCommand>.from_bytes(counts.pruned_by(1, _ => 0).to_bytes())
    == later.pruned_by(1, _ => 0)
}
