// A lemma that ties an assessment's rows to the counts that are compared.
part of ranking

proof fn rows_have_the_counts(assessment: Assessment, placement: Placement, limit: Int) {
  require assessment.describes(placement, limit), limit >= 0
  claim assessment.any_rack.size <= assessment.no_rack.rows.size <= limit + 1
  claim every k in 0..limit + 1 {
    losing(placement, false, k)
      == if k < assessment.no_rack.rows.size {
        assessment.no_rack.rows[k].losing.value()
      } else {
        0
      }
  } by {
    choices.choices_at_the_ends(placement.disks_outside([]), k)
  }

  claim every k in 0..limit + 1 {
    losing(placement, true, k)
      == if k < assessment.any_rack.size { assessment.any_rack[k].losing.value() } else { 0 }
  } by {
    prove every rack in placement.racks {
      k < assessment.any_rack.size or placement.losing(rack.disks, k) == 0
    } by {
      choices.choices_at_the_ends(placement.disks_outside(rack.disks), k)
    }
  }
}
