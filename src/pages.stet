// The HTML of the web pages.
import markup
import ./printout { Printout }

const style: Html = embed "style.html"

fn document(title: Str, body: Html) -> Html {
  """
    <!doctype html>
    <html lang="en">
    <meta charset="utf-8">
    <meta name="viewport" content="width=device-width, initial-scale=1">
    <title>{title}</title>
    {style}
    <h1>{title}</h1>
    {body}
    </html>
    """
}

pub fn plan(shown: Printout, sheet_link: Href) -> Html {
  facts = shown.facts.map(((label, text)) => fact(label, text))
  headings = printout.headings.map(heading)
  document(shown.title, """
    <nav><a href="{sheet_link}">Download as a sheet</a></nav>
    <dl>{facts}</dl>
    <table>
    <thead><tr>{headings}</tr></thead>
    <tbody>{shown.rows.map(row)}</tbody>
    </table>
    """)
}

fn fact(label: Str, text: Str) -> Html { "<dt>{label}</dt><dd>{text}</dd>" }
fn heading(text: Text) -> Html { "<th scope='col'>{text}</th>" }
fn row(cells: List<Text>) -> Html { "<tr>{cells.map(cell)}</tr>\n" }
fn cell(text: Text) -> Html { "<td>{text}</td>" }
