<svg xmlns="http://www.w3.org/2000/svg" width="640" height="560" fill="#e6ecff">
  <circle cx="245" cy="314" r="0.6" opacity="0.7"/>
  <circle cx="494" cy="162" r="0.6" opacity="0.25"/>
  <circle cx="24" cy="415" r="1.4" opacity="0.55"/>
  <circle cx="64" cy="231" r="1.4" opacity="0.55"/>
  <circle cx="287" cy="180" r="0.6" opacity="0.55"/>
  <circle cx="223" cy="30" r="0.8" opacity="0.55"/>
  <circle cx="202" cy="172" r="0.8" opacity="0.55"/>
  <circle cx="385" cy="92" r="1.4" opacity="0.55"/>
  <circle cx="401" cy="522" r="0.8" opacity="0.4"/>
  <circle cx="257" cy="488" r="0.8" opacity="0.25"/>
  <circle cx="564" cy="311" r="0.6" opacity="0.55"/>
  <circle cx="590" cy="323" r="1.4" opacity="0.4"/>
  <circle cx="427" cy="437" r="1.4" opacity="0.55"/>
  <circle cx="445" cy="466" r="0.8" opacity="0.4"/>
  <circle cx="316" cy="269" r="0.6" opacity="0.25"/>
  <circle cx="51" cy="477" r="0.8" opacity="0.7"/>
  <circle cx="355" cy="152" r="0.8" opacity="0.25"/>
  <circle cx="426" cy="211" r="1" opacity="0.55"/>
  <circle cx="192" cy="368" r="1" opacity="0.55"/>
  <circle cx="575" cy="207" r="0.8" opacity="0.25"/>
  <circle cx="67" cy="238" r="0.8" opacity="0.4"/>
  <circle cx="129" cy="343" r="0.8" opacity="0.55"/>
  <circle cx="474" cy="30" r="0.6" opacity="0.55"/>
  <circle cx="88" cy="296" r="0.8" opacity="0.25"/>
  <circle cx="334" cy="299" r="0.8" opacity="0.4"/>
  <circle cx="424" cy="83" r="0.8" opacity="0.4"/>
  <circle cx="458" cy="303" r="0.8" opacity="0.55"/>
  <circle cx="394" cy="166" r="0.8" opacity="0.25"/>
  <circle cx="376" cy="49" r="1" opacity="0.4"/>
  <circle cx="377" cy="375" r="0.8" opacity="0.25"/>
  <circle cx="453" cy="216" r="1" opacity="0.4"/>
  <circle cx="120" cy="64" r="0.6" opacity="0.25"/>
  <circle cx="176" cy="157" r="1.4" opacity="0.25"/>
  <circle cx="563" cy="506" r="1.4" opacity="0.4"/>
  <circle cx="333" cy="40" r="0.6" opacity="0.55"/>
  <circle cx="423" cy="209" r="1" opacity="0.4"/>
  <circle cx="251" cy="453" r="1" opacity="0.7"/>
  <circle cx="41" cy="228" r="1" opacity="0.7"/>
  <circle cx="258" cy="442" r="0.8" opacity="0.7"/>
  <circle cx="196" cy="36" r="0.6" opacity="0.55"/>
</svg>
