part of ledger

pub proof fn a_count_is_unique(a: Ledger, b: Ledger, quotations: [Quotation], method: Method) {
  require a.is_count_of(quotations, method), b.is_count_of(quotations, method)

  claim a == b
}
