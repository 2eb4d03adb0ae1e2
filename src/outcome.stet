// How some work ended, kept until it's known whether what it read can be trusted.

pub type Outcome<T, E> = answered(T) | failed(E)

pub fn of<T: Owned, E>(work: fn() -> T fails E) -> Outcome<T, E> {
  answer = work() catch failure { return :failed(failure) }
  :answered(answer)
}

pub fn pass_on<T, E>(take outcome: Outcome<T, E>) -> T fails E {
  match take outcome {
    :answered(answer) => answer
    :failed(failure) => fail failure
  }
}
