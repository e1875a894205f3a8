// The title and the details of a report, which the ruling form and "Same again" both ask for.
import editing { Draft }
import ../../share/writing { Details, Title }
import ./layout { Field }

// The other attributes go to the title's field.
pub view ReportFields(edit title: Draft<Title>, edit details: Draft<Details>, ...input) {
  <Field
    label="What was reported?"
    value={edit @title}
    placeholder="One line, to find it by later"
    autocomplete="off"
    ...
  />
  <div>
    <label>
      "Details"
      <textarea
        value={edit @details}
        placeholder="Quotes, links and context. The whole team can read this, and it can't be changed later."
      ></textarea>
    </label>
  </div>
}
