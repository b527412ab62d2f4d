<svg xmlns="http://www.w3.org/2000/svg" viewBox="0 0 1080 840">
  <!-- A rough pillow of clay. Its blurred outline and two kinds of noise make a surface to light. -->
  <filter id="clay" x="0" y="0" width="1080" height="840" filterUnits="userSpaceOnUse" color-interpolation-filters="sRGB">
    <feTurbulence type="fractalNoise" baseFrequency="0.007" numOctaves="2" seed="11" result="lumps"/>
    <feDisplacementMap in="SourceGraphic" in2="lumps" scale="16" xChannelSelector="R" yChannelSelector="G"/>
    <feGaussianBlur stdDeviation="1" result="slab"/>
    <feTurbulence type="fractalNoise" baseFrequency="0.016" numOctaves="6" seed="4"/>
    <feDiffuseLighting surfaceScale="2" diffuseConstant="1.2">
      <feDistantLight azimuth="235" elevation="52"/>
    </feDiffuseLighting>
    <feBlend in2="slab" mode="multiply" result="grain"/>
    <feOffset in="slab" dx="-9" dy="-15"/>
    <feGaussianBlur stdDeviation="15" result="raised"/>
    <feFlood flood-color="#3a2413" flood-opacity="0.8"/>
    <feComposite in2="raised" operator="out" result="shade"/>
    <feOffset in="slab" dx="5" dy="8"/>
    <feGaussianBlur stdDeviation="8" result="lowered"/>
    <feFlood flood-color="#fff3dc" flood-opacity="0.55"/>
    <feComposite in2="lowered" operator="out" result="shine"/>
    <feMerge>
      <feMergeNode in="grain"/>
      <feMergeNode in="shine"/>
      <feMergeNode in="shade"/>
    </feMerge>
    <feComposite in2="slab" operator="in"/>
  </filter>
  <path fill="#d6bd98" filter="url(#clay)" d="M90 20Q540-2 990 20Q1056 25 1061 92Q1080 420 1061 748Q1056 815 990 820Q540 842 90 820Q24 815 19 748Q0 420 19 92Q24 25 90 20Z"/>
</svg>
