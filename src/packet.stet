// The packet as a page that can be read in a browser or printed. It has no ids or times, since an
// id may hold a real name, and times would show how much was withheld.
import markup
import ./excerpt { Block, Excerpt }

const style: Html = embed "style.html"

pub fn render(title: Str, audience: Str, excerpts: [Excerpt]) -> Html {
  // Below its title and audience, the page has each excerpt's turns, marks and credits, and nothing
  // else.
  claim result.text()
    == page_top(title, audience).text().bytes
      + range_list(0, excerpts.size).flat_map(at => section_markup(at + 1, excerpts[at]))

  var sections = List<Html>()
  for at, excerpt in excerpts { sections.push(section(at + 1, excerpt)) }
  "{page_top(title, audience)}{sections}"
}

fn page_top(title: Str, audience: Str) -> Html {
  """
    <!doctype html>
    <meta charset="utf-8">
    <meta name="viewport" content="width=device-width">
    <title>{title}</title>
    {style}<h1>{title}</h1>
    <p class='audience'>Prepared for: {audience}</p>

    """
}

fn section(number: Int, excerpt: Excerpt) -> Html {
  claim result.text() == section_markup(number, excerpt)

  blocks = speech(excerpt.blocks)
  credits = credit_lines(excerpt.credits)
  "<section>\n<h2>Excerpt {number}</h2>\n{blocks}{credits}</section>\n"
}

fn speech(blocks: [Block]) -> Html {
  claim result.text() == blocks.flat_map(block => block_markup(block))

  Html.join(blocks.map(block => paragraphs(block)))
}

fn credit_lines(credits: [Text]) -> Html {
  claim result.text() == credits.flat_map(credit => paragraph_markup("credit", credit))

  Html.join(credits.map(credit => credit_line(credit)))
}

fn paragraphs(block: Block) -> Html {
  claim result.text() == block_markup(block)

  match block {
    :mark => "<p class='mark'>[Withheld]</p>\n"
    :turn(turn) => "<p class='speaker'>{turn.speaker}</p>\n<p class='words'>{turn.words}</p>\n"
  }
}

fn credit_line(credit: Str) -> Html {
  claim result.text() == paragraph_markup("credit", credit)

  "<p class='credit'>{credit}</p>\n"
}

// ## Terms for the claims

spec fn section_markup(number: Int, excerpt: Excerpt) -> [u8] {
  "<section>\n<h2>Excerpt ".bytes
    + signed_decimal(number)
    + "</h2>\n".bytes
    + excerpt.blocks.flat_map(block => block_markup(block))
    + excerpt.credits.flat_map(credit => paragraph_markup("credit", credit))
    + "</section>\n".bytes
}

spec fn block_markup(block: Block) -> [u8] {
  :turn(turn) = block else return paragraph_markup("mark", "[Withheld]")
  paragraph_markup("speaker", turn.speaker) + paragraph_markup("words", turn.words)
}

spec fn paragraph_markup(class: [u8], text: [u8]) -> [u8] {
  "<p class='".bytes + class + "'>".bytes + text.html_escaped() + "</p>\n".bytes
}
