@import "stet/look";
@import "./styles/page.css";
@import "./styles/tablet.css";

@palette { color: #e2a447; gray: warm }
