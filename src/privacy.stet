// Proves that a bus's conditions don't tell whose its reports are. Only proofs use this file.
part of conditions

// Whether the lists are the same, but that the riders may be different people. Reports that share a
// rider in one share a rider in the other, since `confirmed_by` is meant to tell that much.
spec fn differ_only_in_riders(ours: [Notice], theirs: [Notice]) -> Bool {
  ours.size == theirs.size and every i, notice in ours {
    theirs[i]
        == Notice { ..notice, report: Report { ..notice.report, rider: theirs[i].report.rider } }
      and every j in 0..i {
        (ours[j].report.rider == notice.report.rider)
          == (theirs[j].report.rider == theirs[i].report.rider)
      }
  }
}

pub proof fn conditions_hide_their_riders(ours: [Notice], theirs: [Notice]) {
  require differ_only_in_riders(ours, theirs)
  claim by_kind(ours) == by_kind(theirs)

  prove every kind: Kind {
    reach.riders_counted(ours, kind, ours.size) == reach.riders_counted(theirs, kind, ours.size)
  }

  prove every kind: Kind {
    ours.filter(notice => notice.report.kind == kind).map(notice => quote(notice))
      == theirs.filter(notice => notice.report.kind == kind).map(notice => quote(notice))
  } by {
    same_quotes(ours, theirs, kind, ours.size)
  }
}

proof fn same_quotes(ours: [Notice], theirs: [Notice], kind: Kind, count: Size) {
  require differ_only_in_riders(ours, theirs), count <= ours.size
  claim ours[..count].filter(notice => notice.report.kind == kind).map(notice => quote(notice))
    == theirs[..count].filter(notice => notice.report.kind == kind).map(notice => quote(notice))

  if count > 0 { same_quotes(ours, theirs, kind, count - 1) }
}
