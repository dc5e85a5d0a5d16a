// Draws a code by weight, leaving out those that have been ruled out.
import ./patterns { Code }

// A set of codes, in ascending order. An empty one takes no memory, however many symbols there are.
pub type CodeSet { pub readonly codes: List<Code> }
  claim every j in 0..@codes.size {
    every i in 0..j { @codes[i] < @codes[j] }
  }

pub fn CodeSet.new() -> CodeSet { CodeSet { codes: [] } }

pub fn CodeSet.add(edit self, code: Code) {
  claim every other: Code {
    @codes.has(other) == (other == code or (old @codes).has(other))
  }

  claim (old @codes).has(code) or @codes.size == old @codes.size + 1

  at = @codes.partition_point(other => other < code)
  if @codes.get(at) != code { @codes.insert(at, code) }
}

// Each code holds as many tickets as its weight: those in `bounds[code]..bounds[code + 1]`.
pub type Lottery { bounds: List<Int> }
  claim @bounds.size >= 1 and @bounds[0] == 0
  claim every j in 0..@bounds.size {
    every i in 0..j { @bounds[i] <= @bounds[j] }
  }

pub spec fn Lottery.offers(self, code: Int) -> Bool {
  0 <= code < @bounds.size - 1 and @bounds[code] < @bounds[code + 1]
}

pub spec fn Lottery.size(self) -> Int { @bounds.size - 1 }

pub proof fn only_so_many(lottery: Lottery, ruled_out: CodeSet) {
  require every code in ruled_out.codes { lottery.offers(code) }
  claim ruled_out.codes.size <= lottery.size()

  pigeonhole_in_range(ruled_out.codes, code => code, 0, lottery.size())
}

pub fn Lottery.new(weights: [u32]) -> Lottery {
  claim every code: Code {
    result.offers(code) == (code < weights.size and weights[code] > 0)
  }

  claim result.size() == weights.size and result.total() == weights.sum()
  claim every code, weight in weights { result.weight(code) == weight }

  var bounds: List<Int> = [0]
  for code, weight in weights {
    invariant bounds[code] <= code * u32.max_value()

    bounds.push(bounds[code].checked_add(weight) else too_many_symbols(weights.size))
  }

  Lottery { bounds }
}

pub fn too_many_symbols(count: Size) -> never {
  proved require count > 1 << 31

  panic("the weights of {count} symbols add up to more than an Int holds")
}

pub fn Lottery.remove_ticket(edit self, code: Code) {
  proved require @offers(code)
  claim @size() == (old self).size() and @total() == (old self).total() - 1
  claim every other in 0..@size() {
    @weight(other) == (old self).weight(other) - Int(other == code)
  }

  for edit bound in @bounds[code + 1..] { bound -= 1 }
}

pub fn Lottery.add_ticket(edit self, code: Code) {
  proved require code < @size() and @total() < Int.max_value()
  claim @size() == (old self).size() and @total() == (old self).total() + 1
  claim every other in 0..@size() {
    @weight(other) == (old self).weight(other) + Int(other == code)
  }

  for edit bound in @bounds[code + 1..] { bound += 1 }
}

// Removes every ticket.
pub fn Lottery.clear(edit self) {
  claim @size() == (old self).size() and @total() == 0
  claim every code in 0..@size() { @weight(code) == 0 }

  for edit bound in @bounds { bound = 0 }
}

// Draws one of the codes that are left, or returns none if there aren't any. As `number` counts up,
// each is drawn as often as its weight says.
pub fn Lottery.draw(self, number: u64, ruled_out: CodeSet) -> Code? {
  proved require every code in ruled_out.codes { code < @size() }
  claim if result is some(code) { @offers(code) and not ruled_out.codes.has(code) }
  claim if result is none {
    every code: Code { not @offers(code) or ruled_out.codes.has(code) }
  }

  tickets = @tickets_left(ruled_out)
  if tickets == 0 { return none }

  // This numbers only the tickets that are left, so it has to step over the others.
  var ticket = Int(number % u64(tickets))
  for at, code in ruled_out.codes {
    invariant ticket >= 0
    invariant ticket + ruled_out.codes[at..].sum(other => @weight(other)) < @total()

    // The ticket belongs to none of the codes that have been passed.
    invariant every passed in ruled_out.codes[..at] {
      ticket < @bounds[passed] or ticket >= @bounds[passed + 1]
    }

    if ticket >= @bounds[code] { ticket += @weight(code) }
  }

  @holder(ticket)
}

// Leaves out the tickets in `left_out`. If a code has more than half of the rest, it's this one,
// since it must have the middle ticket.
pub fn Lottery.likely_majority(self, left_out: Lottery) -> Code {
  proved require @size() > 0 and left_out.size() == @size()
  claim result < @size()
  claim if @total() > left_out.total() { @weight(result) > left_out.weight(result) }

  middle = (@total() - left_out.total()) / 2
  var low = 0, high = @bounds.size - 1
  while high - low > 1 {
    invariant if @total() > left_out.total() {
      @bounds[low] - left_out.bounds[low] <= middle < @bounds[high] - left_out.bounds[high]
    }

    code = (low + high) / 2
    if @bounds[code] - left_out.bounds[code] <= middle { low = code } else { high = code }
  }

  low
}

fn Lottery.holder(self, ticket: Int) -> Code {
  @bounds.partition_point(bound => bound <= ticket) - 1
}

fn Lottery.tickets_left(self, ruled_out: CodeSet) -> Int {
  proved require every code in ruled_out.codes { code < @size() }
  claim result == @total() - ruled_out.codes.sum(code => @weight(code))
  claim result >= 0
  claim if result == 0 {
    every code: Code { not @offers(code) or ruled_out.codes.has(code) }
  }

  // Add up the gaps between the codes that are ruled out.
  var tickets = 0, gap_start = 0
  for at, code in ruled_out.codes {
    invariant gap_start == if at == 0 { 0 } else { ruled_out.codes[at - 1] + 1 }
    invariant tickets >= 0
    invariant if tickets == 0 {
      every other in 0..gap_start { not @offers(other) or ruled_out.codes.has(other) }
    }

    tickets += @bounds[code] - @bounds[gap_start]
    gap_start = code + 1
  }

  tickets + (@total() - @bounds[gap_start])
}

pub fn Lottery.total(self) -> Int { @bounds[@bounds.size - 1] }

pub fn Lottery.weight(self, code: Code) -> Int { @bounds[code + 1] - @bounds[code] }
