// Flows blocks onto A4 pages, and stacks the pages in one SVG.
import markup
import ./drawing { Block, px }

// This is A4 to the nearest pixel, as in the stylesheet. A browser may cut its sheets at whole
// pixels, so with a size in millimetres, the pages of a long sheet would creep up the paper.
const page_width = 794.0
const page_height = 1123.0
const margin = 56.0
const body_top = 108.0
pub const body_height = 960.0

// `aside` goes at the top right, and `subtitle` under the title.
pub data Page { title: Text, subtitle: Text, aside: Text, body: Block = Block {} }

// A group of blocks stays on one page if it can, and otherwise it breaks between two of them.
pub fn flow(blank: Page, groups: [List<Block>]) -> List<Page> {
  var pages = List<Page>(), page = blank
  for group in groups {
    var whole = 0.0
    for block in group { whole += block.height }
    for at, block in group {
      needed = if at == 0 and whole <= body_height { whole } else { block.height }
      if page.body.height > 0.0 and page.body.height + needed > body_height {
        pages.push(replace(edit page, blank))
      }

      page.body.append(block)
    }
  }

  pages + [page]
}

fn draw_page(page: Page, footer: Str, folio: Str) -> Html {
  var sheet = Block { height: body_top }
  sheet.text(0.0, 66.0, page.title, :title)
  sheet.text(drawing.width, 66.0, page.aside, :caption, :end)
  sheet.text(0.0, 86.0, page.subtitle, :note)
  sheet.line((0.0, 96.0), (drawing.width, 96.0), :today)
  sheet.append(page.body)
  sheet.text(0.0, page_height - 36.0, footer, :note)
  sheet.text(drawing.width, page_height - 36.0, folio, :note, :end)
  sheet.content
}

// Each page is an <svg> of its own with a role, or the time to print grows as the square of the
// pages. Chromium would draw every <g> again for each sheet of paper, and without the role it would
// tag all of a PDF's text in one long list.
pub fn document(title: Str, pages: [Page], footer: Str) -> Text {
  var body: Html = ""
  for at, page in pages {
    content = draw_page(page, footer, "Page {at + 1} of {pages.size}")
    body.add(
      "<svg class='page' role='group' y='{px(F64(at) * page_height)}' width='{px(page_width)}' height='{px(page_height)}' viewBox='{px(-margin)} 0 {px(page_width)} {px(page_height)}'>\n{content}</svg>\n"
    )
  }

  height = F64(pages.size) * page_height
  svg: Html = """
    <svg xmlns="http://www.w3.org/2000/svg" width="{px(page_width)}" height="{px(height)}" viewBox="0 0 {px(page_width)} {px(height)}">
    <title>{title}</title>
    {drawing.stylesheet}
    <rect width="100%" height="100%" fill="#fff"/>
    {body}</svg>

    """

  svg.xml()
}

test "a group only breaks if it's longer than a page" {
  groups: List<List<F64>> = [[500.0], [300.0, 300.0], [300.0, 700.0], [260.0]]
  blocks = groups.map(group => group.map(height => Block { height }))
  pages = flow(Page { title: "", subtitle: "", aside: "" }, blocks)
  expect pages.map(page => page.body.height) == [500.0, 900.0, 960.0]
}
