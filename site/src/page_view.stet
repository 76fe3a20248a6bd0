// One of a batch's pages, as the preview shows it and the printer gets it.
import browser
import ./art/mark { typeface }
import ./batch/pages { Face, Pages, cut_mark_width }
import ./rules/point { sheet_height, sheet_width }

// `scope` keeps the ids of two views of one page apart.
pub view PageView(pages: Pages, page: Int, artwork: ObjectUrl?, scope: Literal) {
  (width, height) = pages.size()

  <svg class="paper" viewBox="0 0 {width} {height}">
    for face in pages.faces(page) {
      <g transform={face.placing}>
        <svg
          class="label"
          width={face.width}
          height={face.height}
          viewBox="0 0 {sheet_width} {sheet_height}"
        >
          if pages.backing == :paper {
            <rect width="100%" height="100%" fill={pages.label.paper.color(:paper)}/>
          }
          if artwork is some(address) {
            <foreignObject width={sheet_width} height={sheet_height}>
              <img alt="" on.mount={element.src = address}/>
            </foreignObject>
          }
          <Lettering pages={pages} face={face} scope={scope}/>
        </svg>
      </g>
    }
    <path d={pages.cut_marks(page)} stroke="black" stroke-width={cut_mark_width}/>
  </svg>
}

// A printer leaves white bare, so that does for the clearing when the paper is left out.
view Lettering(pages: Pages, face: Face, scope: Literal) {
  paper = pages.label.paper

  <g
    stroke={if pages.backing == :paper { paper.color(:paper) } else { "white" }}
    stroke-linejoin="round"
    fill="none"
  >
    for i, line in face.lines key i {
      for n, width in line.clearing_widths() key n {
        <use href="#{scope}-{face.bottle}-{i}" stroke-width={width}/>
      }
    }
  </g>
  <g fill={paper.color(:lettering)}>
    for i, line in face.lines key i {
      <text
        id="{scope}-{face.bottle}-{i}"
        x={line.at.x}
        y={line.at.y}
        text-anchor="middle"
        font-family={typeface}
        font-size={line.size}
        font-style={line.style()}
      >
        {line.text}
      </text>
    }
  </g>
}
