// How to write a pattern.
import ./terms { term_for }
import ./refusal { most_rows, most_stitches }
import ./stitch { Kind, Yarn }
import ./words { listed }

const example = """
  Cast on 36
  Row 1: (k2, p2, k4, p2, k2) × 3
  Row 2: (p2, k2, p4, k2, p2) to end
  Row 3: (k2, p2, 2/2 RC, p2, k2) to end
  Row 4: repeat row 2
  Rows 5–22: repeat rows 1–4
  """

// The terms that can be worked from one side, apart from plain knits and purls.
fn terms_from(is_wrong_side: Bool) -> Text {
  kinds = Kind.all.filter(kind => kind is not :knit | :purl)
  listed(kinds.filter_map(kind => term_for(kind, is_wrong_side)?.short))
}

pub view Guide() {
  <section class="guide" aria-label="Guide to writing a pattern">
    <h3>"An example"</h3>
    <pre>{example}</pre>
    <h3>"How to write one"</h3>
    <dl>
      <dt>"Lines"</dt>
      <dd>
        "Begin with “Cast on 36” or “Cast on 36 in the round”. The other lines begin “Row 1:” or "
        "“Rows 2–6:”, numbered from 1 without gaps. You can have {most_rows} rows, of up to "
        "{most_stitches} stitches."
      </dd>
      <dt>"Terms"</dt>
      <dd>
        "Put commas between them. Besides “k3” and “p2”, there are {terms_from(false)}. Any "
        "can end with a yarn, as in “p2 teal”, and is otherwise cream. The yarns are "
        "{listed(Yarn.all.map(yarn => Text(yarn.name)))}. Each row has to use all the stitches on the "
        "needle."
      </dd>
      <dt>"Groups"</dt>
      <dd>
        "Repeat terms with “(yo, ssk) × 3”, “(k2, p2) to end” or “(k2, p2) to last 3”. A group has "
        "to fit a whole number of times, and can't hold another. “k to end” and “p to last 3” need "
        "no brackets."
      </dd>
      <dt>"Repeating rows"</dt>
      <dd>
        "“repeat row 2” or “repeat rows 1–4” takes the words of earlier rows in turn, and can stop "
        "partway."
      </dd>
      <dt>"The wrong side"</dt>
      <dd>
        "Flat, even rows are worked from the wrong side, so write them as you work them. Besides "
        "knits and purls, they can have only {terms_from(true)}. In the round, every row is on the "
        "right side."
      </dd>
      <dt>"Typing"</dt>
      <dd>
        "You can write “x” for “×” and “-” for “–”, and in the round, “Round” for “Row”. Capitals, "
        "extra spaces and blank lines don't matter."
      </dd>
    </dl>
  </section>
}
