// One arithmetic formula, such as `Q / (D^2 * sqrt(g * H))`.
import scan

// The steps are in postfix order, so that a long formula needs no recursion to evaluate.
pub type Formula { steps: List<Step> }

type Step = number(F64) | name(Text) | negate | call(Function) | combine(Operator)
type Function = sqrt | abs | ln | log10 | exp
type Operator = add | subtract | multiply | divide | power | min | max

const digits = ascii_set("0123456789")

// Reads a formula, and leaves whatever follows it.
pub fn parse(edit input: scan.Scanner) -> Formula {
  var steps = List<Step>()
  parse_sum(edit input, edit steps)
  Formula { steps }
}

// Returns an empty text if no name comes next. A name may have letters such as ø and η.
pub fn parse_name(edit input: scan.Scanner) -> Text {
  if input.skip_to_token() is some('0'..='9') { return "" }
  input.eat_chars_while(c => c is 'a'..='z' | 'A'..='Z' | '0'..='9' | '_' or is_foreign_letter(c))
}

// Latin letters with accents, and Greek ones.
fn is_foreign_letter(c: Char) -> Bool { c is 'À'..='ž' | 'Α'..='ω' and c is not '×' | '÷' }

fn parse_sum(edit input: scan.Scanner, edit steps: List<Step>) {
  parse_product(edit input, edit steps)
  loop {
    operator: Operator = if input.eat_token("+") {
      :add
    } else if input.eat_token("-") {
      :subtract
    } else {
      return
    }

    parse_product(edit input, edit steps)
    steps.push(:combine(operator))
  }
}

fn parse_product(edit input: scan.Scanner, edit steps: List<Step>) {
  parse_factor(edit input, edit steps)
  loop {
    operator: Operator = if input.eat_token("*") {
      :multiply
    } else if input.eat_token("/") {
      :divide
    } else {
      return
    }

    parse_factor(edit input, edit steps)
    steps.push(:combine(operator))
  }
}

// As on paper, -x^2 is -(x^2), and x^y^z is x^(y^z).
fn parse_factor(edit input: scan.Scanner, edit steps: List<Step>) {
  max_depth 500

  if input.eat_token("-") {
    parse_factor(edit input, edit steps)
    steps.push(:negate)
    return
  }

  parse_operand(edit input, edit steps)
  if input.eat_token("^") {
    parse_factor(edit input, edit steps)
    steps.push(:combine(:power))
  }
}

fn parse_operand(edit input: scan.Scanner, edit steps: List<Step>) {
  if input.eat_token("(") {
    parse_sum(edit input, edit steps)
    input.expect_token(")")
  } else if input.eat_token("\"") {
    steps.push(:name(input.eat_until('"')))
    input.expect_token("\"")
  } else if input.skip_to_token() is some('0'..='9' | '.') {
    steps.push(:number(parse_number(edit input)))
  } else {
    name = parse_name(edit input)
    if name.is_empty() { fail input.error("expected a number, a name or (") }
    if input.eat_token("(") {
      parse_call(edit input, name, edit steps)
    } else {
      steps.push(:name(name))
    }
  }
}

fn parse_call(edit input: scan.Scanner, name: Str, edit steps: List<Step>) {
  if Function.from_name(name) is some(function) {
    parse_sum(edit input, edit steps)
    steps.push(:call(function))
  } else if name == "min" or name == "max" {
    parse_sum(edit input, edit steps)
    input.expect_token(",")
    parse_sum(edit input, edit steps)
    steps.push(:combine(if name == "min" { :min } else { :max }))
  } else {
    fail input.error("there's no function called {name}")
  }

  input.expect_token(")")
}

fn parse_number(edit input: scan.Scanner) -> F64 {
  start = input.offset()
  input.skip_while(digits)
  if input.eat(".") { input.skip_while(digits) }
  if input.eat("e") or input.eat("E") {
    _ = input.eat("-") or input.eat("+")
    input.skip_while(digits)
  }

  text = input.text_since(start)
  text.to_float() else fail input.error_at(start, "{text} isn't a number")
}

// The names that the formula reads.
pub fn Formula.names(self) -> List<Text> {
  var names = List<Text>()
  for step in @steps {
    if step is :name(name) { names.push(name) }
  }

  names
}

// Returns none if any step has no finite value, as after a division by zero. `values` must have
// each of the formula's names.
pub fn Formula.evaluate(self, values: Map<Text, F64>) -> F64? {
  var stack = List<F64>()
  for step in @steps {
    value = match step {
      :number(number) => number
      :name(name) => values.get(name) else panic("the caller supplies every name")
      :negate => -pop_operand(edit stack)
      :call(function) => function.apply(pop_operand(edit stack))
      :combine(operator) => {
        right = pop_operand(edit stack)
        operator.apply(pop_operand(edit stack), right)
      }
    }

    if not value.is_finite() { return none }
    stack.push(value)
  }

  pop_operand(edit stack)
}

fn pop_operand(edit stack: List<F64>) -> F64 {
  stack.pop() else panic("the parser puts operands before their operator")
}

fn Function.apply(self, x: F64) -> F64 {
  match self {
    :sqrt => x.sqrt()
    :abs => x.abs()
    :ln => x.ln()
    :log10 => x.log10()
    :exp => x.exp()
  }
}

fn Operator.apply(self, left: F64, right: F64) -> F64 {
  match self {
    :add => left + right
    :subtract => left - right
    :multiply => left * right
    :divide => left / right
    :power => left.pow(right)
    :min => min(left, right)
    :max => max(left, right)
  }
}
