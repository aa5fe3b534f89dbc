.plant {
  --leaf-hue: 135;
  --leaf-saturation: 38%;
  --leaf-light: 37%;
  --petal: #ee8fb0;
  display: block;
  width: 100%;
  overflow: visible;
  pointer-events: none;
}

[data-family="ferns"] { --leaf-hue: 108; --leaf-light: 42%; }
[data-family="herbs"] { --leaf-hue: 100; --leaf-saturation: 46%; --leaf-light: 44%; }
[data-family="trees"] { --leaf-hue: 125; --leaf-light: 34%; }
[data-family="succulents"] { --leaf-hue: 150; --leaf-saturation: 28%; --leaf-light: 42%; }
[data-kind="rosemary"] { --leaf-hue: 150; --leaf-saturation: 18%; }
[data-kind="pothos"], [data-kind="spider_plant"] { --leaf-hue: 95; --leaf-light: 43%; }
[data-kind="geranium"] { --petal: #e2524a; }
[data-kind="african_violet"] { --petal: #8d68cf; }
[data-kind="peace_lily"] { --petal: #fffdf2; }
.plant.wilting { --leaf-hue: 72; }

.soil { fill: #4a3425; }
.wilting .soil { fill: #b79b72; }
.terracotta { fill: #cc7449; }
.plastic { fill: #66726f; }
.glazed.glaze-0 { fill: #4f83a8; }
.glazed.glaze-1 { fill: #e0b04f; }
.glazed.glaze-2 { fill: #d68f8a; }
.glazed.glaze-3 { fill: #4c9690; }
.glazed.glaze-4 { fill: #8a7fb0; }
.pattern { fill: none; stroke: #fffb; stroke-width: 2; }
.shadow { fill: #0000001f; }
