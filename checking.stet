// Finds the mistakes in a description, so that no later call has to fail because of one.
part of bursts

// `field` says where the mistake is, as in "emitters[0].rates[1].per".
pub data Invalid { field: Text, reason: Reason }

pub table Reason | explanation: Str {
  empty          | "is empty"
  negative       | "is negative"
  not_positive   | "isn't above zero"
  out_of_order   | "ends before it starts"
}

pub Invalid is Shown {
  fn text(self) -> Text { "{@field} {@reason.explanation}" }
}

fn check_emitter<Look: Owned>(emitter: Emitter<Look>, path: Str) fails Invalid {
  if emitter.looks.is_empty() { refuse("{path}.looks", :empty) }
  if emitter.life.low < 0s { refuse("{path}.life", :negative) }
  if emitter.life.high < emitter.life.low { refuse("{path}.life", :out_of_order) }

  for index, rate in emitter.rates { check_rate(rate, "{path}.rates[{index}]") }
  for index, burst in emitter.bursts { check_burst(burst, "{path}.bursts[{index}]") }
}

fn check_rate(rate: Rate, path: Str) fails Invalid {
  if rate.count < 0 { refuse("{path}.count", :negative) }
  if rate.per <= 0s { refuse("{path}.per", :not_positive) }
  if rate.from < 0s { refuse("{path}.from", :negative) }
  if rate.until is some(until) and until < rate.from { refuse(path, :out_of_order) }
}

fn check_burst(burst: Burst, path: Str) fails Invalid {
  if burst.count < 0 { refuse("{path}.count", :negative) }
  if burst.at < 0s { refuse("{path}.at", :negative) }
  if burst.until is some(until) and until < burst.at { refuse(path, :out_of_order) }
  if burst.repeat_every is some(period) and period <= 0s {
    refuse("{path}.repeat_every", :not_positive)
  }
}

fn refuse(field: Str, reason: Reason) fails Invalid { fail Invalid { field, reason } }
