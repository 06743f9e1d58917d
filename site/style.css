@import "stet/look";
@palette { color: #e9b45c }

:root { --font-heading: "Iowan Old Style", Palatino, "Palatino Linotype", Georgia, serif; }
html, body { height: 100%; overflow: hidden; background: #04100f; }

canvas { position: fixed; inset: 0; width: 100%; height: 100%; touch-action: none; cursor: pointer; }
main > [role="alert"] { position: fixed; inset: 45% 1rem auto; text-align: center; }

.hint {
  position: fixed;
  width: max-content;
  max-width: 11rem;
  translate: -50% -50%;
  text-align: center;
  margin: 0;
  padding: 0.35rem 0.7rem;
  border-radius: 0.7rem;
  font-size: 0.85rem;
  background: #04100fd9;
  pointer-events: none;
}
