const plan = Candidacy { term: 3, candidate: 0 }
const loyal = Stance { preferred: 0, plan }

test "leadership is stable while the leader and a majority are behind one plan" {
  expect stable_plan([loyal, loyal, none]) == plan
  expect stable_plan([loyal, loyal, none, none]) is none
  expect stable_plan([none, loyal, loyal]) is none
  expect stable_plan([Stance { preferred: 1, plan }, loyal, loyal]) is none
  expect stable_plan([loyal, Stance { preferred: 1, plan }, none]) is none
  expect stable_plan([loyal, Stance { preferred: 0, plan: none }, none]) is none
}
