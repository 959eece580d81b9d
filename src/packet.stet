// The packet as a page that can be read in a browser or printed. It has no ids or times, since an
// id may hold a real name, and times would show how much was withheld.
import markup
import ./excerpt { Block, Excerpt }

const style: Html = embed "style.html"

pub fn render(title: Str, audience: Str, excerpts: [Excerpt]) -> Html {
  var sections = List<Html>()
  for at, excerpt in excerpts { sections.push(section(at + 1, excerpt)) }
  """
    <!doctype html>
    <meta charset="utf-8">
    <meta name="viewport" content="width=device-width">
    <title>{title}</title>
    {style}<h1>{title}</h1>
    <p class='audience'>Prepared for: {audience}</p>
    {sections}
    """
}

fn section(number: Int, excerpt: Excerpt) -> Html {
  blocks = excerpt.blocks.map(block => paragraphs(block))
  credits = excerpt.credits.map(credit => credit_line(credit))
  "<section>\n<h2>Excerpt {number}</h2>\n{blocks}{credits}</section>\n"
}

fn paragraphs(block: Block) -> Html {
  match block {
    :mark => "<p class='mark'>[Withheld]</p>\n"
    :turn(turn) => "<p class='speaker'>{turn.speaker}</p>\n<p class='words'>{turn.words}</p>\n"
  }
}

fn credit_line(credit: Str) -> Html { "<p class='credit'>{credit}</p>\n" }
