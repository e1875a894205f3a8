import server/scenarios { TestClient }
import ./helpers/books { sample_book }
import ./helpers/ratings { rated }
import ./helpers/requests { revise }
import ./main { play }

with scenarios

fn ask(reader: TestClient, places: Str, limit: Size = 10) -> Guidance {
  reader.send(Server.guidance.for_report(rated(places), limit))
}

fn Guidance.numbers(self) -> List<List<Int>> {
  @groups.map(group => group.closest.map(it => it.summary.number))
}

test "a report is shown the worse, equal and milder cases, closest first" {
  play(() => {
    ann = sample_book().ann
    guidance = ask(ann, "1111")
    expect guidance.range.rungs() == (some(1), some(2))
    expect guidance.numbers() == [[3, 5, 4], [], [2, 1]]
    expect guidance.groups[0].by_rung == [0, 0, 1, 1, 0, 1]
    expect ask(ann, "1101").numbers() == [[3, 5, 4], [2], [1]]
  })
}

test "a limit shortens the lists, and changes neither the counts nor the range" {
  play(() => {
    ann = sample_book().ann
    (all, few) = (ask(ann, "1111"), ask(ann, "1111", limit: 1))
    expect few.numbers() == [[3], [], [2]] and few.range == all.range
    expect few.groups.map(it => it.by_rung) == all.groups.map(it => it.by_rung)
  })
}

test "only the unknown factors that could move the range are pointed out" {
  play(() => {
    ann = sample_book().ann

    // With its history at the worst, this would be as bad as case 5, and within only case 4.
    expect ask(ann, "22?1").doubts.map(it => (it.factor_id, it.range.rungs()))
      == [(30, (some(3), some(5)))]
    expect ask(ann, "0000").doubts.is_empty()

    // Only case 4 is as bad as this, whatever its history.
    expect ask(ann, "30?0").doubts.is_empty()
  })
}

test "cases are compared by the guide as it is today" {
  play(() => {
    book = sample_book()
    revise(book.admin, it => it.ladder.swap(1, 2))
    expect ask(book.ann, "1111").range.is_split()
  })
}
