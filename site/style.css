@import "stet/look";
@import "./styles/page.css";
@import "./styles/layout.css";
@import "./styles/panel.css";
@import "./styles/tablet.css";
@import "./styles/board.css";
@import "./styles/kiln.css";
@import "./styles/shelves.css";

@palette { color: #e2a447; gray: warm }
