{
  "recipes": [
    {
      "name": "npm",
      "markers": ["package.json"],
      "generates": [{
        "folder": "node_modules",
        "needs": ["package.json", "{package-lock,npm-shrinkwrap}.json"],
        "stamps": [".package-lock.json"],
        "packages": ["[!@.]*", "@*/*", "**/node_modules/[!@.]*", "**/node_modules/@*/*"],
        "scratch": [".cache/**", ".vite/**", ".vite-temp/**", ".tmp/**"],
        "grace_seconds": 60,
        "records": "npm"
      }]
    },
    {
      "name": "yarn",
      "markers": ["package.json"],
      "generates": [{
        "folder": "node_modules",
        "needs": ["package.json", "yarn.lock"],
        "stamps": [".yarn-integrity", ".yarn-state.yml"],
        "scratch": [".cache/**", ".vite/**", ".vite-temp/**", ".tmp/**"]
      }]
    },
    {
      "name": "pnpm",
      "markers": ["package.json"],
      "generates": [{
        "folder": "node_modules",
        "needs": ["package.json", "pnpm-lock.yaml"],
        "stamps": [".modules.yaml"],
        "scratch": [".cache/**", ".vite/**", ".vite-temp/**", ".tmp/**"]
      }]
    },
    {
      "name": "vite",
      "markers": ["vite.config.*"],
      "generates": [{
        "folder": "dist",
        "needs": ["package.json", "vite.config.*", "index.html", "src/**"],
        "stamps": ["assets/*-*.js"],
        "written_at_once": true
      }]
    },
    {
      "name": "cargo",
      "markers": ["Cargo.toml"],
      "generates": [{
        "folder": "target",
        "needs": ["Cargo.toml", "Cargo.lock", "**/src/{main.rs,lib.rs,bin/**/*.rs}"],
        "stamps": ["**/.fingerprint/*/*"],
        "contains": ["CACHEDIR.TAG", "*/CACHEDIR.TAG", ".*.json", "**/{debug,release,doc,tmp}/**"],
        "scratch": [".*.json"]
      }]
    },
    {
      "name": "pip",
      "markers": ["requirements.txt"],
      "generates": [{
        "folder": "{.venv,venv}",
        "needs": ["requirements.txt"],
        "stamps": ["lib/*/site-packages/*.dist-info/RECORD"],
        "contains": ["pyvenv.cfg", ".gitignore", "lib64", "{bin,etc,include,lib,share}/**"],
        "packages": ["lib/*/site-packages/*"],
        "scratch": ["**/__pycache__/*"],
        "grace_seconds": 60,
        "records": "pip"
      }]
    },
    {
      "name": "python",
      "markers": ["*.py"],
      "generates": [{
        "folder": "__pycache__",
        "needs": ["*.py"],
        "stamps": ["*.pyc"],
        "contains": ["*.pyc"],
        "source_extension": ".py"
      }]
    }
  ]
}
