// The fields of the guide's editor. `used_ids` are the parts that a ruling has used.
import editing { Draft }
import icons { Icon }
import extra/sortable { Sortable }
import ../../share/guide { Factor, Level, Response }

// An id is never given twice, even by two administrators who are editing at once.
fn new_id() -> Int { Random.below(1 << 50) }

pub view FactorsEditor(used_ids: Set<Int>, edit factors: Draft<List<Factor>>) {
  fn add_factor() {
    edit factor = @factors.add()
    factor.id.set(new_id())
    for _ in 0..2 { factor.levels.add().id.set(new_id()) }
  }

  <section class="stack">
    <hgroup>
      <h2>"Factors"</h2><p>"Put each one's levels in order, with the mildest first."</p>
    </hgroup>
    for i, factor in @factors {
      <fieldset class="card factor" aria-label="Factor {i + 1}">
        <div class="line">
          <div>
            <input
              class="name"
              aria-label="Name of factor {i + 1}"
              placeholder="Name"
              value={edit @factors[i].name}
            />
          </div>
          <Retire name={factor.name.text()} is_retired={edit @factors[i].is_retired}/>
          <Remove
            name={factor.name.text()}
            is_used={used_ids.has(factor.id.value() else 0)}
            on.click={_ = @factors.remove(i)}
          />
        </div>
        <div>
          <input
            aria-label="Question for factor {i + 1}"
            placeholder="The question that a moderator should ask"
            value={edit @factors[i].question}
          />
        </div>
        <LevelsEditor used_ids={used_ids} number={i + 1} levels={edit @factors[i].levels}/>
      </fieldset>
    }
    <button type="button" class="add" on.click={add_factor()}>
      <Icon name={icons.plus}/>"Add a factor"
    </button>
  </section>
}

view LevelsEditor(used_ids: Set<Int>, number: Int, edit levels: Draft<List<Level>>) {
  <Sortable
    items={@levels[..]}
    id={level => level.id.value() else 0}
    name={level => Text(level.name.text())}
    label="Levels of factor {number}"
    by_handle_only
    on.move={
      moved = @levels.remove(value.from.index)
      @levels.insert(value.to.index, moved)
    }
  >
    view row(level) {
      i = @levels.find_where(it => it.id == level.id) else return
      <div class="line">
        <div>
          <input
            aria-label="Level {i + 1} of factor {number}"
            placeholder="Level"
            value={edit @levels[i].name}
          />
        </div>
        <Remove
          name={level.name.text()}
          is_used={used_ids.has(level.id.value() else 0)}
          on.click={_ = @levels.remove(i)}
        />
      </div>
    }
  </Sortable>
  <button
    type="button"
    class="ghost small add"
    aria-label="Add a level to factor {number}"
    on.click={@levels.add().id.set(new_id())}
  >
    <Icon name={icons.plus}/>"Add a level"
  </button>
}

pub view LadderEditor(used_ids: Set<Int>, edit ladder: Draft<List<Response>>) {
  <section class="stack">
    <hgroup>
      <h2>"Ladder of responses"</h2><p>"Drag them into order, with the mildest first."</p>
    </hgroup>
    <Sortable
      items={@ladder[..]}
      id={response => response.id.value() else 0}
      name={response => Text(response.name.text())}
      label="Ladder of responses"
      by_handle_only
      on.move={
        moved = @ladder.remove(value.from.index)
        @ladder.insert(value.to.index, moved)
      }
    >
      view row(response) {
        i = @ladder.find_where(it => it.id == response.id) else return
        <div class="response">
          <div class="line">
            <div>
              <input
                class="name"
                aria-label="Name of response {i + 1}"
                placeholder="Name"
                value={edit @ladder[i].name}
              />
            </div>
            <Retire name={response.name.text()} is_retired={edit @ladder[i].is_retired}/>
            <Remove
              name={response.name.text()}
              is_used={used_ids.has(response.id.value() else 0)}
              on.click={_ = @ladder.remove(i)}
            />
          </div>
          <div>
            <input
              aria-label="Description of response {i + 1}"
              placeholder="What happens to the member"
              value={edit @ladder[i].description}
            />
          </div>
        </div>
      }
    </Sortable>
    <button type="button" class="add" on.click={@ladder.add().id.set(new_id())}>
      <Icon name={icons.plus}/>"Add a response"
    </button>
  </section>
}

view Retire(name: Str, edit is_retired: Draft<Bool>) {
  <label>
    <input type="checkbox" aria-label="Retire {name}" checked={edit @is_retired}/>"Retired"
  </label>
}

view Remove(name: Str, is_used: Bool, on.click) {
  if is_used {
    <span
      class="locked"
      role="img"
      aria-label="{name} is in use"
      tabindex="0"
      data-tip="A ruling has used this, so it can't be removed."
    >
      <Icon name={icons.lock}/>
    </span>
  } else {
    <button type="button" class="ghost icon" aria-label="Remove {name}" on.click={on.click()}>
      <Icon name={icons.trash_2}/>
    </button>
  }
}
