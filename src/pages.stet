// The HTML of the web pages.
import markup
import ./printout { Printout }

const style: Html = embed "style.html"

fn document(title: Str, body: Html) -> Html {
  """
    <!doctype html>
    <html lang="en">
    <meta charset="utf-8">
    <meta name="viewport" content="width=device-width, initial-scale=1">
    <title>{title}</title>
    {style}
    <h1>{title}</h1>
    {body}
    </html>
    """
}

pub fn plan(shown: Printout, sheet_link: Href) -> Html {
  facts = shown.facts.map(((label, text)) => fact(label, text))
  headings = printout.headings.map(heading)
  document(shown.title, """
    <nav><a href="{sheet_link}">Download as a sheet</a> · <a href="/">Choose another plan</a></nav>
    <dl>{facts}</dl>
    <table>
    <thead><tr>{headings}</tr></thead>
    <tbody>{shown.rows.map(row)}</tbody>
    </table>
    """)
}

fn fact(label: Str, text: Str) -> Html { "<dt>{label}</dt><dd>{text}</dd>" }
fn heading(text: Text) -> Html { "<th scope='col'>{text}</th>" }
fn row(cells: List<Text>) -> Html { "<tr>{cells.map(cell)}</tr>\n" }
fn cell(text: Text) -> Html { "<td>{text}</td>" }

// A site or a list, in a menu.
pub data Choice { id: Text, name: Text }

pub fn home(sites: [Choice], lists: [Choice]) -> Html {
  var chooser: Html = "<p>A plan needs a site and a list. Add them at /sites and /lists.</p>"
  if not sites.is_empty() and not lists.is_empty() {
    chooser = """
      <form action="/plan">
      <p><label>Site <select name="site">{sites.map(option)}</select></label></p>
      <p><label>List <select name="list">{lists.map(option)}</select></label></p>
      <p><label>Night that begins on <input type="date" name="night" required></label></p>
      <p><button>Show the plan</button> <button formaction="/plan.csv">Download a sheet</button></p>
      </form>
      """
  }

  document(
    "Plan a night",
    """
      {chooser}
      <form method="post" action="/logout"><button>Sign out</button></form>
      """,
  )
}

fn option(choice: Choice) -> Html { "<option value=\"{choice.id}\">{choice.name}</option>" }

pub fn sign_in(was_wrong: Bool) -> Html {
  warning: Html = if was_wrong {
    "<p role='alert'>That name and password don't match.</p>"
  } else {
    ""
  }

  document(
    "Sign in",
    """
      {warning}
      <form method="post" action="/login">
      <p><label>Name <input name="name" autocomplete="username" required></label></p>
      <p><label>Password <input name="password" type="password" required></label></p>
      <p><button>Sign in</button></p>
      </form>
      """,
  )
}

pub fn refusal(reason: Str) -> Html {
  document("That didn't work", "<p>{reason}</p><nav><a href='/'>Choose a plan</a></nav>")
}
