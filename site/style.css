@import "stet/look";

@palette { color: #e8b44c }

:root {
  --font-heading: "Iowan Old Style", "Palatino Linotype", Palatino, Georgia, serif;
  --font-size: 14px;
  --radius: 8px;
  --background: #12211f;
  --card: #1b302d;
  --border: #31504b;
  --ink: #2a1d16;
  --cream: #f6eed9;
  --gold: #f3c24f;
}

/* Each tap has a color of its own, wherever it appears. The hot ones are warm. */
.tap-basin { --tap: #ffb13d }
.tap-bath { --tap: #ff7a5c }
.tap-hot_shower { --tap: #ff86b3 }
.tap-cold_shower { --tap: #5cc8ff }
.tap-bucket { --tap: #4fdcb0 }
.tap-cistern { --tap: #ac9cff }

h1, h2 { color: var(--cream) }

.page {
  display: grid;
  grid-template-columns: minmax(0, 1fr);
  gap: 10px;
  max-width: 960px;
  margin: 0 auto;
  padding: 10px 16px 16px;
}

.page > header { display: flex; flex-wrap: wrap; align-items: center; gap: 4px 16px }
.page h1 { font-size: 1.9rem; font-style: italic; font-weight: 600 }
